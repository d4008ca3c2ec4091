// Forms the cells: compares, drafts, improves, and keeps the best.
import parallel
import ./clusters { close_machines, sort_parts }
import ./grouping
import ./layout { Group, Layout, Limits }
import ./machine_likeness { compare_machines }
import ./part_likeness { compare_parts }
import ./search
import ./shop { Shop }
import ./transfers { Traffic }
import ./usage { Usage }

// These don't depend on the computer or the clock, so a shop always gets the same cells.
const attempts = 4
const rounds_per_machine = 5
const work_per_attempt = 1_000_000_000

// A round takes about a change for each machine in a cell, and each change weighs that cell against
// the whole shop. So large cells get fewer rounds, which keeps the search to seconds if there are
// families. With none, a round can go on to change most of the cells.
fn rounds_for(machine_count: Size, limits: Limits) -> Size {
  cell_size = min(limits.most, machine_count)
  min(
    rounds_per_machine * machine_count,
    work_per_attempt / (cell_size * cell_size * machine_count),
  )
}

// One draft starts from the part families, and one from lone machines.
fn drafts_for(workshop: Shop, traffic: Traffic, limits: Limits) -> List<List<Group>> {
  require limits.can_hold(workshop.machines.size)

  (usage, close) = parallel.both_complete(
    () => Usage(workshop),
    () => close_machines(
      search.flows_of(traffic, List.filled_by(traffic.machine_count, at => Size(at)))
    ),
  )

  clusters = sort_parts(usage, close)
  ((likeness, from_machines), families) = parallel.both_complete(
    () => {
      compared = compare_machines(usage, clusters)
      draft = grouping.draft_cells(grouping.lone_machines(compared.size), compared, limits)
      (compared, draft)
    },
    () => grouping.family_groups(usage, compare_parts(usage, clusters), limits),
  )

  [grouping.draft_cells(families, likeness, limits), from_machines]
}

pub fn form_cells(workshop: Shop, traffic: Traffic, limits: Limits) -> Layout {
  require workshop.machines.size > 0, limits.can_hold(workshop.machines.size)
  claim result.cell_of.size == workshop.machines.size and result.limits == limits
  claim result.has_no_closed_cell()

  count = workshop.machines.size
  drafts = drafts_for(workshop, traffic, limits)

  // The search is quicker if machines that belong together are side by side in its tables.
  order = drafts[1].flatten()
  var positions: List<Size> = List.filled(count, 0)
  for position, machine in order { positions[machine] = position }

  flows = search.flows_of(traffic, order)
  layouts = parallel.filled_by(attempts, attempt => {
    draft = drafts[attempt % drafts.size].map(group => group.map(machine => positions[machine]))
    groups = search.improve(draft, flows, limits, rounds_for(count, limits), attempt)
    in_name_order = groups.map(group => group.map(position => order[position]).sorted()).sorted()
    found =
      Layout.of_groups(in_name_order, count, limits) else panic("the search keeps to the limits")
    (traffic.trips(found.cell_of), found)
  })

  (layouts.min_by(((trips, _)) => trips) else panic("there's at least one attempt")).1
}
