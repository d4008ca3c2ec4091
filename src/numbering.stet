// Chooses which of today's cells each planned cell is to be.
import graph
import ./today { Today }

// Puts the same groups of machines in the cells that leave most of the fixed ones where they are,
// and then most of the others. A group of which none would stay gets a new cell.
pub fn renumbered(arranged: [Size], today: Today) -> List<Size> {
  groups = Set.of(arranged).keys()
  group_of: List<Size> = arranged.map(cell => groups.find(cell) else panic("it's one of them"))

  // A fixed machine counts for more than all of the others together.
  columns = today.numbers.size
  var worth = List.filled(groups.size * columns, 0)
  for machine, place in today.places {
    worth[group_of[machine] * columns + today.cell_of[machine]] += if place.is_fixed {
      arranged.size
    } else {
      1
    }
  }

  most = worth.max() else 0
  matched = graph.min_cost_assignment(groups.size, columns, worth.map(kept => u32(most - kept)))
  group_of.map(group => {
    if matched[group] is some(cell) and worth[group * columns + cell] > 0 {
      Size(cell)
    } else {
      columns + group
    }
  })
}
