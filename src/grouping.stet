// Turns the comparisons into a first draft of the cells.
import parallel
import ./layout { Group, Limits }
import ./usage { Usage }

pub fn lone_machines(machine_count: Size) -> List<Group> {
  List.filled_by(machine_count, machine => [machine])
}

// Each part in turn, from the best supported, founds a group with those of its machines that are
// still free, if that's most of them and they fit in a cell. The other machines stand alone.
pub fn family_groups(usage: Usage, supports: [Int], limits: Limits) -> List<Group> {
  var is_free = List.filled(usage.machine_count, true), groups = List<Group>()

  // The best supported parts take most of the machines, so few of the rest are worth sorting.
  sample =
    List.filled_by(min(supports.size, 256), at => supports[at * supports.size / 256]).sorted()
  cutoff = sample.get(sample.size * 15 / 16) else 0
  for is_above in [true, false] {
    var founders = parallel
      .filled_by(supports.size.ceil_div(parts_per_batch), batch => {
        var found = List<u32>()
        for part in batch * parts_per_batch..min((batch + 1) * parts_per_batch, supports.size) {
          if (supports[part] > cutoff) == is_above
              and has_enough_free(usage.machines_of(part), is_free) {
            found.push(u32(part))
          }
        }

        found
      })
      .flatten()

    founders.sort_by_int(part => -supports[part])
    for at, part in founders {
      usage.prefetch(at, founders.size, later => founders[later])
      used = usage.machines_of(part)
      if not has_enough_free(used, is_free) { continue }
      free = used.filter(machine => is_free[machine]).map(machine => Size(machine))
      if free.size > limits.most { continue }
      for machine in free { is_free[machine] = false }
      groups.push(free.sorted())
    }
  }

  groups + lone_machines(is_free.size).filter(group => is_free[group[0]])
}

const parts_per_batch = 8192

inline fn has_enough_free(used: [u32], is_free: [Bool]) -> Bool {
  free = used.sum(machine => Int(is_free[machine]))
  2 * free > used.size and free >= 2
}

// Grows the groups into cells that meet the limits.
pub fn draft_cells(take groups: List<Group>, likeness: [List<F64>], limits: Limits) -> List<Group> {
  require limits.can_hold(likeness.size)

  join_alike(edit groups, likeness, limits)
  dissolve_surplus(edit groups, likeness, limits)
  fill_small(edit groups, likeness, limits)
  groups
}

fn mean_likeness(first: [Size], second: [Size], likeness: [List<F64>]) -> F64 {
  var total = 0.0
  for a in first {
    for b in second { total += likeness[a][b] }
  }

  total / F64(first.size * second.size)
}

// Two groups, by their positions, that would fit in one cell.
type Pair { from: Size, to: Size, likeness: F64 }

// The best partner for a group, if its likeness is above `to_beat`.
fn best_pair(
  groups: [Group],
  from: Size,
  to_beat: F64,
  likeness: [List<F64>],
  limits: Limits,
) -> Pair? {
  var best: Pair? = none
  for to, other in groups {
    if to == from or groups[from].size + other.size > limits.most { continue }
    mean = mean_likeness(groups[from], other, likeness)
    if mean > (best?.likeness else to_beat) { best = Pair { from, to, likeness: mean } }
  }

  best
}

// Average-linkage clustering. It follows best partners until two groups choose each other, which
// avoids a search of all pairs for each join.
fn join_alike(edit groups: List<Group>, likeness: [List<F64>], limits: Limits) {
  var settled: Size = 0  // The groups before this position have no partner left.
  while settled < groups.size {
    var pair = best_pair(groups, settled, 0.0, likeness, limits) else {
      settled += 1
      continue
    }

    while best_pair(groups, pair.to, pair.likeness, likeness, limits) is some(next) { pair = next }
    joined = groups.remove(max(pair.from, pair.to))
    groups[min(pair.from, pair.to)].append(joined)
  }
}

// Keeps the groups that are large enough, and as many more as it takes to have room for everyone.
fn dissolve_surplus(edit groups: List<Group>, likeness: [List<F64>], limits: Limits) {
  groups.sort_by(group => -group.size)
  kept = max(groups.count(group => group.size >= limits.least), limits.fewest_cells(likeness.size))
  for surplus in groups.split_off(kept) {
    for machine in surplus {
      // A group with room outranks any that's full, and there's always one.
      best = groups.find_max_by(group => {
        (group.size < limits.most, mean_likeness([machine], group, likeness))
      }) else panic("at least one group is kept")

      groups[best].push(machine)
    }
  }
}

// A group that's too small takes the most alike machines that the others can spare.
fn fill_small(edit groups: List<Group>, likeness: [List<F64>], limits: Limits) {
  for small in 0..groups.size {
    while groups[small].size < limits.least {
      spare = groups.filter(group => group.size > limits.least).flat_map(group => group)
      chosen = spare.max_by(machine => mean_likeness(groups[small], [machine], likeness))
        else panic("there are enough machines for the groups that were kept")
      for edit group in groups { group.retain(machine => machine != chosen) }
      groups[small].push(chosen)
    }
  }
}
