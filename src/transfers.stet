// Counts trips between cells. A trip is one piece going from one cell to another.
part proofs/transfers

import parallel
import ./largest { Largest, has_no_repeats }
import ./shop { Entry, Shop, StoredOperation, lookahead }

// The yearly trips from one machine to another in a different cell.
pub data Transfer { from: u32, to: u32, trips: Int }

// How often one piece changes cells as it follows a routing.
pub spec fn cell_changes(routing: [StoredOperation], cell_of: [Size]) -> Int {
  range_list(1, routing.size).count(at => {
    cell_of.get(routing[at - 1].machine()) != cell_of.get(routing[at].machine())
  })
}

pub spec fn walked_trips(workshop: Shop, cell_of: [Size]) -> Int {
  workshop.parts.sum(
    part => part.quantity * cell_changes(part.operations_in(workshop.operations), cell_of)
  )
}

pub inline fn changes_along(routing: [StoredOperation], cell_of: [Size]) -> Int {
  claim result == cell_changes(routing, cell_of)

  if routing.is_empty() { return 0 }
  var changes = 0, cell = cell_of[routing[0].machine()]
  for at in 1..routing.size {
    next = cell_of[routing[at].machine()]
    changes += Int(next != cell)
    cell = next
  }

  changes
}

spec fn trips_of(workshop: Shop, parts: [Entry], cell_of: [Size]) -> Int {
  parts.sum(part => part.quantity * cell_changes(part.operations_in(workshop.operations), cell_of))
}

fn trips_between(workshop: Shop, first: Size, end: Size, cell_of: [Size]) -> Int {
  require first <= end <= workshop.parts.size
  claim result
    == trips_of(workshop, workshop.parts[..end], cell_of)
      - trips_of(workshop, workshop.parts[..first], cell_of)

  var trips = 0
  for at in first..end {
    workshop.prefetch(at + lookahead)
    part = workshop.parts[at]
    trips += Int(part.quantity) * changes_along(workshop.routing(part), cell_of)
  }

  trips
}

const parts_per_batch = 4096

pub fn total_trips(workshop: Shop, cell_of: [Size]) -> Int {
  claim result == walked_trips(workshop, cell_of)

  count = workshop.parts.size
  by_batch = parallel.filled_by(count.ceil_div(parts_per_batch), batch => {
    trips_between(
      workshop,
      batch * parts_per_batch,
      min((batch + 1) * parts_per_batch, count),
      cell_of,
    )
  })

  var total = 0
  for batch, trips in by_batch {
    invariant total
      == trips_of(workshop, workshop.parts[..min(batch * parts_per_batch, count)], cell_of)

    total += trips
  }

  total
}

// How often one piece hops straight from one machine to another as it follows a routing.
spec fn hops_along(routing: [StoredOperation], from: Int, to: Int) -> Int {
  range_list(1, routing.size).count(at => {
    routing[at - 1].machine() == from and routing[at].machine() == to
  })
}

// The yearly pieces of these parts that go straight from one machine to another.
pub spec fn pieces_between(workshop: Shop, parts: [Entry], from: Int, to: Int) -> Int {
  parts.sum(part => part.quantity * hops_along(part.operations_in(workshop.operations), from, to))
}

// Whether a table has those for each pair of machines, a row at a time.
spec fn is_table_of(pieces: [Int], workshop: Shop, parts: [Entry]) -> Bool {
  count = workshop.machines.size
  pieces.size == count * count and every at, found in pieces {
    count > 0 and found == pieces_between(workshop, parts, at / count, at % count)
  }
}

// `pieces[from * machine_count + to]` go straight from one machine to another in a year. Only
// proofs see `workshop`, which is the shop that was walked.
pub type Traffic {
  pub readonly machine_count: Size,
  pub readonly workshop: ProofOnly<Shop>,
  pieces: List<Int>,
}
  claim @machine_count == @workshop.machines.size
    and @pieces.size == @machine_count * @machine_count
  claim every at, found in @pieces {
    @machine_count > 0 and found == flow(@workshop, at / @machine_count, at % @machine_count)
  }

// A piece that stays on its machine isn't traffic.
pub spec fn flow(workshop: Shop, from: Int, to: Int) -> Int {
  if from == to { 0 } else { pieces_between(workshop, workshop.parts, from, to) }
}

inline fn add_hops(edit pieces: [Int], count: Size, routing: [StoredOperation], quantity: u32) {
  proved require pieces.size == count * count
    and every stored in routing { stored.machine() < count }
  claim every at, found in pieces {
    count > 0 and found == (old pieces)[at] + quantity * hops_along(routing, at / count, at % count)
  }

  var from = routing[0].machine()
  for done, stored in routing[1..] {
    invariant from == routing[done].machine()
    invariant every at, found in pieces {
      count > 0
        and found
          == (old pieces)[at] + quantity * hops_along(routing[..done + 1], at / count, at % count)
    }

    proof place_of_pair(from, stored.machine(), count)
    pieces[from * count + stored.machine()] += quantity
    from = stored.machine()
  }
}

fn table_between(workshop: Shop, first: Size, end: Size) -> List<Int> {
  require first <= end <= workshop.parts.size
  claim is_table_of(result, workshop, workshop.parts[first..end])

  count = workshop.machines.size
  var pieces = List.filled(count * count, 0)
  for at in first..end {
    workshop.prefetch(at + lookahead)
    part = workshop.parts[at]
    add_hops(edit pieces, count, workshop.routing(part), part.quantity)
  }

  pieces
}

fn add_table(edit pieces: [Int], table: [Int]) {
  require table.size == pieces.size
  claim every at, sum in pieces { sum == (old pieces)[at] + table[at] }

  pieces.parallel_chunks(1 << 14, (start, edit sums) => {
    for at, more in table[start..start + sums.size] { sums[at] += more }
  })
}

pub fn Traffic.new(workshop: Shop) -> Traffic {
  claim result.workshop == workshop

  (count, part_count) = (workshop.machines.size, workshop.parts.size)

  // Each thread needs a table of its own, which only pays if there are enough operations to fill
  // it.
  threads = (workshop.operations.size / max(count * count, 1)).clamp(1, 4)
  var tables = parallel.filled_by(threads, thread => {
    table_between(workshop, thread * part_count / threads, (thread + 1) * part_count / threads)
  })

  var pieces = tables.pop() else panic("there's at least one thread")
  for thread, table in reverse tables {
    invariant is_table_of(pieces, workshop, workshop.parts[thread * part_count / threads..])

    prove is_table_of(
      table,
      workshop,
      workshop.parts[thread * part_count / threads..(thread + 1) * part_count / threads],
    )
    add_table(edit pieces, table)
  }

  for machine in 0..count {
    invariant every at, found in pieces {
      count > 0
        and found
          == if at / count == at % count and at / count < machine {
            0
          } else {
            pieces_between(workshop, workshop.parts, at / count, at % count)
          }
    }

    pieces[machine * count + machine] = 0
  }

  Traffic { machine_count: count, workshop: proof_only(workshop), pieces }
}

pub inline fn Traffic.leaving(self, from: Size) -> [Int] {
  claim result.size == @machine_count
  claim every to, pieces in result { pieces == flow(@workshop, from, to) }

  @pieces.chunk(from, @machine_count)
}

// The yearly trips from one machine to another.
pub spec fn trips_from_to(workshop: Shop, cell_of: [Size], from: Int, to: Int) -> Int {
  if cell_of.get(from) != cell_of.get(to) { flow(workshop, from, to) } else { 0 }
}

// The trips from a machine to those before `end`.
spec fn trips_leaving(workshop: Shop, cell_of: [Size], from: Int, end: Int) -> Int {
  range_list(0, end).sum(to => trips_from_to(workshop, cell_of, from, to))
}

// The trips from all of the machines before `end`.
spec fn trips_leaving_all(workshop: Shop, cell_of: [Size], end: Int) -> Int {
  range_list(0, end).sum(from => trips_leaving(workshop, cell_of, from, cell_of.size))
}

// The same as `total_trips`, without a walk.
pub fn Traffic.trips(self, cell_of: [Size]) -> Int {
  require cell_of.size == @machine_count
  claim result == walked_trips(@workshop, cell_of)

  var trips = 0
  for from, cell in cell_of {
    invariant trips == trips_leaving_all(@workshop, cell_of, from)

    for to, pieces in @leaving(from) {
      invariant trips
        == trips_leaving_all(@workshop, cell_of, from) + trips_leaving(@workshop, cell_of, from, to)

      trips += if cell_of[to] != cell { pieces } else { 0 }
    }
  }

  proof pairs_add_up(@workshop, cell_of)
  trips
}

// Whether a line is between two cells, and has the count of a walk through the routings.
pub spec fn is_true_line(line: Transfer, workshop: Shop, cell_of: [Size]) -> Bool {
  line.from < cell_of.size
    and line.to < cell_of.size
    and cell_of[line.from] != cell_of[line.to]
    and line.trips == pieces_between(workshop, workshop.parts, line.from, line.to)
    and line.trips > 0
}

spec fn comes_before(line: Transfer, from: Int, to: Int) -> Bool {
  line.from < from or (line.from == from and line.to < to)
}

spec fn has_line(lines: [Transfer], from: Int, to: Int) -> Bool {
  any line in lines { line.from == from and line.to == to }
}

// In order of their machines.
fn Traffic.transfers(self, cell_of: [Size]) -> List<Transfer> {
  require cell_of.size == @machine_count
  claim result.sum(line => line.trips) == walked_trips(@workshop, cell_of)
  claim every line in result { is_true_line(line, @workshop, cell_of) }
  claim has_no_repeats(result)

  var listed =
    List.filled(@pieces.count(pieces => pieces != 0) + 1, Transfer { from: 0, to: 0, trips: 0 })
  var count: Size = 0
  for from, cell in cell_of {
    invariant listed[..count].sum(line => line.trips) == trips_leaving_all(@workshop, cell_of, from)

    for to, trips in @leaving(from) {
      invariant listed[..count].sum(line => line.trips)
        == trips_leaving_all(@workshop, cell_of, from) + trips_leaving(@workshop, cell_of, from, to)
      invariant every line in listed[..count] {
        is_true_line(line, @workshop, cell_of) and comes_before(line, from, to)
      }

      listed[count] = Transfer { from: u32(from), to: u32(to), trips }
      prove trips >= 0
      count += Int((trips != 0) & (cell_of[to] != cell))
    }
  }

  proof pairs_add_up(@workshop, cell_of)
  listed.truncate(count)
  listed
}

// Whether no transfer is missing from the lines, unless they're full and each has as many trips.
pub spec fn are_busiest(lines: [Transfer], limit: Int, workshop: Shop, cell_of: [Size]) -> Bool {
  every from in 0..cell_of.size {
    every to in 0..cell_of.size {
      trips = trips_from_to(workshop, cell_of, from, to)
      trips <= 0
        or has_line(lines, from, to)
        or (lines.size == limit and every line in lines { line.trips >= trips })
    }
  }
}

// Whether the search has dealt with the pairs of machines before this one.
spec fn has_reached(
  busiest: Largest<Transfer>,
  workshop: Shop,
  cell_of: [Size],
  from: Int,
  to: Int,
) -> Bool {
  has_no_repeats(busiest.kept)
    and (every (score, line) in busiest.kept {
      score == line.trips and is_true_line(line, workshop, cell_of) and comes_before(line, from, to)
    })
    and every a in 0..cell_of.size {
      every b in 0..cell_of.size {
        if a < from or (a == from and b < to) {
          trips_from_to(workshop, cell_of, a, b) <= busiest.bar
            or any (_, line) in busiest.kept { line.from == a and line.to == b }
        }
      }
    }
}

fn Traffic.busiest(self, cell_of: [Size], limit: Size) -> List<Transfer> {
  require cell_of.size == @machine_count
  claim every line in result { is_true_line(line, @workshop, cell_of) }
  claim has_no_repeats(result) and are_busiest(result, limit, @workshop, cell_of)
  claim result.size <= limit
    and every at in 1..result.size { result[at - 1].trips >= result[at].trips }

  var busiest = Largest<Transfer>(limit)
  for from, cell in cell_of {
    for to, trips in @leaving(from) {
      invariant busiest.limit == limit and has_reached(busiest, @workshop, cell_of, from, to)

      if trips > busiest.bar and cell_of[to] != cell {
        busiest.add(trips, Transfer { from: u32(from), to: u32(to), trips })
      }
    }
  }

  busiest.trim()
  prove has_reached(busiest, @workshop, cell_of, cell_of.size, 0)
  busiest.kept.map(entry => entry.1)
}

// Lists up to `limit` transfers, the busiest first.
pub fn remaining(traffic: Traffic, cell_of: [Size], limit: Size) -> List<Transfer> {
  require cell_of.size == traffic.machine_count
  claim every line in result { is_true_line(line, traffic.workshop, cell_of) }
  claim has_no_repeats(result)
  claim every at in 1..result.size { result[at - 1].trips >= result[at].trips }
  claim if limit >= cell_of.size * cell_of.size {
    result.sum(line => line.trips) == walked_trips(traffic.workshop, cell_of)
  } else {
    result.size <= limit and are_busiest(result, limit, traffic.workshop, cell_of)
  }

  if limit < traffic.pieces.size { return traffic.busiest(cell_of, limit) }
  var listed = traffic.transfers(cell_of)
  listed.sort_by_int(transfer => -transfer.trips)
  listed
}
