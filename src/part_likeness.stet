// Compares every part with every other, to find the parts that are typical of a family.
//
// Two parts look alike if they share at least half of the machines that either one uses. A part's
// *support* is the sum, over its look-alikes and itself, of their quantity times the machines that
// they share with it. So it's highest for a part whose machines cover a busy family's.
import ./shop { Shop }

const lanes = 32

// A number for each part of a block of `lanes` parts. Lanes past the last part hold zeros.
type Row = [u32; lanes]

// A word of a part's usage mask, for machines `32 * index` and up.
type Word { index: Size, bits: u32 }

// The whole catalog, laid out so that one part can be compared with a block of others at once.
// `words[index][block]` has that word of each usage mask in the block.
type Catalog { words: List<List<Row>>, machine_counts: List<Row>, quantities: List<Row> }

// A part uses few machines, so this has only the words that aren't zero.
fn usage_mask(machines: [Size]) -> List<Word> {
  var words = Map<Size, u32>()
  for machine in machines {
    words.get_or_insert(machine / 32, 0) |= u32(1) << (machine % 32)
  }

  words.map((index, bits) => Word { index, bits })
}

fn machine_count(mask: [Word]) -> u32 { u32(mask.sum(word => word.bits.count_ones())) }

fn Catalog.new(workshop: Shop, masks: [List<Word>]) -> Catalog {
  zeros: List<Row> = List.filled(masks.size.ceil_div(lanes), [0; lanes])
  var catalog = Catalog {
    words: List.filled(workshop.machines.size.ceil_div(32), zeros),
    machine_counts: zeros,
    quantities: zeros,
  }

  for position, mask in masks {
    (block, lane) = (position / lanes, position % lanes)
    for word in mask { catalog.words[word.index][block][lane] = word.bits }
    catalog.machine_counts[block][lane] = machine_count(mask)
    catalog.quantities[block][lane] = workshop.parts[position].quantity
  }

  catalog
}

// The support that a part gets from the blocks `first..end`. Nothing wraps, since a lane counts
// machines, and a total is at most 2^32 for each operation in the shop.
simd fn Catalog.support(self, mask: [Word], first: Size, end: Size) -> Int {
  own_count = machine_count(mask)
  var totals = [u64(0); lanes]
  for block in first..end {
    var shared: Row = [0; lanes]
    for word in mask {
      others = @words[word.index][block]
      for k in 0..lanes { shared[k] +%= u32((others[k] & word.bits).count_ones()) }
    }

    // This is `2 * shared >= either`, where `either` is the two counts less what's shared.
    counts = @machine_counts[block]
    for k in 0..lanes {
      shared[k] = if shared[k] *% 3 >= counts[k] +% own_count { shared[k] } else { 0 }
    }

    quantities = @quantities[block]
    for k in 0..lanes { totals[k] +%= u64(shared[k]) * u64(quantities[k]) }
  }

  totals.sum(total => Int(total))
}

// A thread compares a batch of parts with one tile of blocks at a time, which stays in its cache.
const parts_per_batch = 256
const blocks_per_tile = 64

pub fn compare_parts(workshop: Shop) -> List<Int> {
  masks = workshop.parts.map(part => usage_mask(workshop.machines_of(part)))
  catalog = Catalog(workshop, masks)
  block_count = catalog.quantities.size

  var supports = List.filled(masks.size, 0)
  supports.parallel_chunks(parts_per_batch, (start, edit batch) => {
    for first in 0..block_count by blocks_per_tile {
      end = min(first + blocks_per_tile, block_count)
      for at, edit support in batch { support += catalog.support(masks[start + at], first, end) }
    }
  })

  supports
}
