// Compares every machine with every other, by the pieces that visit them.
//
// A machine's usage mask has a bit for each part. The quantities are masks too, one for each binary
// digit, so adding up the quantities under a mask takes only ANDs and bit counts.
import parallel
import ./shop { Entry, Shop }

type Mask = List<u32>

fn empty_mask(part_count: Size) -> Mask { List.filled(part_count.ceil_div(32), u32(0)) }

fn set_bit(edit mask: Mask, position: Size) { mask[position / 32] |= u32(1) << (position % 32) }

fn usage_masks(workshop: Shop) -> List<Mask> {
  var masks = List.filled(workshop.machines.size, empty_mask(workshop.parts.size))
  for position, part in workshop.parts {
    for step in workshop.routing(part) { set_bit(edit masks[step.machine()], position) }
  }

  masks
}

// Mask `digit` has the parts whose quantity has that binary digit set.
fn digit_masks(parts: [Entry]) -> List<Mask> {
  var masks = List<Mask>()
  for position, part in parts {
    for digit in 0..part.quantity.bit_width() {
      if digit == masks.size { masks.push(empty_mask(parts.size)) }
      if ((part.quantity >> digit) & 1) == 1 { set_bit(edit masks[digit], position) }
    }
  }

  masks
}

simd fn volume_under(mask: [u32], digits: [Mask]) -> Int {
  var volume = 0
  for digit, digit_mask in digits {
    words = digit_mask[..mask.size]
    var count: u32 = 0  // This can't wrap, since 2^32 parts wouldn't fit in memory.
    for at in 0..mask.size { count +%= u32((mask[at] & words[at]).count_ones()) }
    volume += Int(count) << digit
  }

  volume
}

// For `b <= a`, `result[a][b]` is the yearly pieces that visit both machines.
fn shared_volumes(workshop: Shop) -> List<List<Int>> {
  masks = usage_masks(workshop)
  digits = digit_masks(workshop.parts)
  parallel.filled_by(masks.size, a => {
    own = masks[a]
    own_digits = digits.map(words => List.filled_by(own.size, at => own[at] & words[at]))
    masks[..a + 1].map(other => volume_under(other, own_digits))
  })
}

// Of the pieces that visit machine `a` or `b`, `result[a][b]` is the share that visit both.
pub fn compare_machines(workshop: Shop) -> List<List<F64>> {
  shared = shared_volumes(workshop)
  List.filled_by(shared.size, a => List.filled_by(shared.size, b => {
    both = shared[max(a, b)][min(a, b)]
    if both == 0 { 0.0 } else { F64(both) / F64(shared[a][a] + shared[b][b] - both) }
  }))
}
