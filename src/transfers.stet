// Counts trips between cells. A trip is one piece going from one cell to another.
import parallel
import ./largest { Largest }
import ./shop { Entry, Shop, Step, lookahead }

// The yearly trips from one machine to another in a different cell.
pub data Transfer { from: u32, to: u32, trips: Int }

// How often one piece changes cells as it follows a routing.
pub spec fn cell_changes(routing: [Step], cell_of: [Size]) -> Int {
  range_list(1, routing.size).count(step => {
    cell_of.get(routing[step - 1].machine()) != cell_of.get(routing[step].machine())
  })
}

pub spec fn walked_trips(workshop: Shop, cell_of: [Size]) -> Int {
  workshop.parts.sum(part => part.quantity * cell_changes(part.steps_in(workshop.steps), cell_of))
}

pub inline fn changes_along(routing: [Step], cell_of: [Size]) -> Int {
  claim result == cell_changes(routing, cell_of)

  if routing.is_empty() { return 0 }
  var changes = 0, cell = cell_of[routing[0].machine()]
  for step in 1..routing.size {
    next = cell_of[routing[step].machine()]
    changes += Int(next != cell)
    cell = next
  }

  changes
}

spec fn trips_of(workshop: Shop, parts: [Entry], cell_of: [Size]) -> Int {
  parts.sum(part => part.quantity * cell_changes(part.steps_in(workshop.steps), cell_of))
}

fn trips_between(workshop: Shop, first: Size, end: Size, cell_of: [Size]) -> Int {
  require first <= end <= workshop.parts.size
  claim result
    == trips_of(workshop, workshop.parts[..end], cell_of)
      - trips_of(workshop, workshop.parts[..first], cell_of)

  var trips = 0
  for at in first..end {
    workshop.prefetch(at + lookahead)
    part = workshop.parts[at]
    trips += Int(part.quantity) * changes_along(workshop.routing(part), cell_of)
  }

  trips
}

const parts_per_batch = 4096

pub fn total_trips(workshop: Shop, cell_of: [Size]) -> Int {
  claim result == walked_trips(workshop, cell_of)

  count = workshop.parts.size
  by_batch = parallel.filled_by(count.ceil_div(parts_per_batch), batch => {
    trips_between(
      workshop,
      batch * parts_per_batch,
      min((batch + 1) * parts_per_batch, count),
      cell_of,
    )
  })

  var total = 0
  for batch, trips in by_batch {
    invariant total
      == trips_of(workshop, workshop.parts[..min(batch * parts_per_batch, count)], cell_of)

    total += trips
  }

  total
}

// `pieces[from * machine_count + to]` go straight from one machine to another in a year.
pub type Traffic { pub readonly machine_count: Size, pieces: List<Int> }

pub fn Traffic.new(workshop: Shop) -> Traffic {
  count = workshop.machines.size

  // Each thread needs a table of its own, which only pays if there are enough steps to fill it.
  threads = (workshop.steps.size / max(count * count, 1)).clamp(1, 4)
  var tables = parallel.filled_by(threads, thread => {
    var pieces = List.filled(count * count, 0)
    for at in thread * workshop.parts.size / threads..(thread + 1) * workshop.parts.size / threads {
      workshop.prefetch(at + lookahead)
      part = workshop.parts[at]
      routing = workshop.routing(part)
      var from = routing[0].machine()
      for step in routing[1..] {
        pieces[from * count + step.machine()] += part.quantity
        from = step.machine()
      }
    }

    pieces
  })

  var pieces = tables.pop() else panic("there's at least one thread")
  pieces.parallel_chunks(1 << 14, (start, edit sums) => {
    for table in tables {
      for at, more in table[start..start + sums.size] { sums[at] += more }
    }
  })

  for machine in 0..count { pieces[machine * count + machine] = 0 }
  Traffic { machine_count: count, pieces }
}

pub inline fn Traffic.leaving(self, from: Size) -> [Int] { @pieces.chunk(from, @machine_count) }

// The same as `total_trips`, without a walk.
pub fn Traffic.trips(self, cell_of: [Size]) -> Int {
  var trips = 0
  for from, cell in cell_of {
    for to, pieces in @leaving(from) {
      trips += if cell_of[to] != cell { pieces } else { 0 }
    }
  }

  trips
}

// In order of their machines.
pub fn Traffic.transfers(self, cell_of: [Size]) -> List<Transfer> {
  tested claim result.sum(transfer => transfer.trips) == @trips(cell_of)
  claim every transfer in result { cell_of.get(transfer.from) != cell_of.get(transfer.to) }

  var listed =
    List.filled(@pieces.count(pieces => pieces != 0) + 1, Transfer { from: 0, to: 0, trips: 0 })
  var count: Size = 0
  for from, cell in cell_of {
    for to, trips in @leaving(from) {
      listed[count] = Transfer { from: u32(from), to: u32(to), trips }
      count += Int((trips != 0) & (cell_of[to] != cell))
    }
  }

  listed.truncate(count)
  listed
}

// Lists up to `limit` transfers, the busiest first.
pub fn remaining(traffic: Traffic, cell_of: [Size], limit: Size) -> List<Transfer> {
  claim if limit >= traffic.pieces.size {
    every transfer in result { cell_of.get(transfer.from) != cell_of.get(transfer.to) }
  }

  if limit >= traffic.pieces.size {
    var listed = traffic.transfers(cell_of)
    listed.sort_by_int(transfer => -transfer.trips)
    return listed
  }

  var busiest = Largest<Transfer>(limit)
  for from, cell in cell_of {
    for to, trips in traffic.leaving(from) {
      if trips > busiest.bar and cell_of[to] != cell {
        busiest.add(trips, Transfer { from: u32(from), to: u32(to), trips })
      }
    }
  }

  busiest.into_list()
}
