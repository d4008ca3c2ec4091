// Sorts parts by their names' keys, eight bytes at a time.
import parallel
import unicode
import ./shop { Entry }

// A newline ends each part's key, which is at its `name_at`. Capitals from A to Z count as small
// letters, so a name that's all ASCII can serve as its key.
type Keys { bytes: [u8], parts: [Entry] }

const each_byte: u64 = 0x0101_0101_0101_0101

// The eight bytes of a key from `depth` on, as a number that sorts as they do. Zeros follow its
// end.
inline fn Keys.word(self, part: Size, depth: Size) -> Int {
  word = @bytes[@parts[part].name_at + depth..].first_items(8).load_le64_padded()
  low = word & (each_byte * 0x7f)
  capitals = (low + each_byte * (0x80 - 'A')) & ~(low + each_byte * (0x7f - 'Z')) & ~word
  others = word ^ (each_byte * '\n')
  ends = (others -% each_byte) & ~others & (each_byte * 0x80)
  kept = (((ends & (0 -% ends)) >> 7) -% 1) & (word | ((capitals & (each_byte * 0x80)) >> 2))
  Int.wrap(kept.swap_bytes() ^ (1 << 63))
}

// How many bytes all of the keys start with.
fn Keys.shared_start(self) -> Size {
  first = @bytes[@parts[0].name_at..].cut('\n').0
  parallel.reduce(
    @parts,
    first.size,
    (size, part) => {
      key = @bytes[part.name_at..]
      if key.starts_with(first[..size]) { size } else { first.common_prefix(key).size }
    },
    (a, b) => min(a, b),
  )
}

// `is_repeat` says that the part before this one has the same key.
pub type SortedPart { word: Int, pub readonly part: u32, pub readonly is_repeat: Bool = false }

const slice_count = 32

// Sorts the parts, and passes `finish` a slice of them at a time. Parts with the same key stay in
// their order, and come in the same slice.
pub fn map_sorted<T: Owned, E>(
  names: [u8],
  parts: [Entry],
  finish: pure fn([SortedPart]) -> T fails E,
) -> List<T> {
  require parts.size > 0

  if names.is_ascii() { return Keys { bytes: names, parts }.map_sorted(finish) }
  keys = parallel.map(parts, part => {
    unicode.name_key(names[part.name_at..].cut('\n').0.utf8() else panic("names are text"))
  })

  var bytes = List<u8>(), keyed = List<Entry>()
  for at, key in keys {
    keyed.push(Entry { ..parts[at], name_at: bytes.size })
    bytes.extend("{key}\n")
  }

  Keys { bytes, parts: keyed }.map_sorted(finish)
}

fn Keys.map_sorted<T: Owned, E>(self, finish: pure fn([SortedPart]) -> T fails E) -> List<T> {
  depth = @shared_start()
  var sorted =
    parallel.filled_by(@parts.size, at => SortedPart { word: @word(at, depth), part: u32(at) })
  parallel.sort_by_int(edit sorted, item => item.word)

  bounds = List.filled_by(slice_count + 1, slice => {
    cut = sorted.get(slice * sorted.size / slice_count) else return sorted.size
    sorted.partition_point(item => item.word < cut.word)
  })

  parallel.map_parts(edit sorted, bounds, (_, edit slice) => {
    @break_ties(edit slice, depth)
    finish(slice)
  })
}

// The items are in order of their words at this depth.
fn Keys.break_ties(self, edit items: [SortedPart], depth: Size) {
  var unsettled: List<(Size, Size, Size)> = [(0, items.size, depth)]
  while unsettled.pop() is some((first, end, known)) {
    var from = first
    while from < end {
      var to = from + 1
      while to < end and items[to].word == items[from].word { to += 1 }

      has_ended = (items[from].word & 0xff) == 0
      if has_ended {
        for edit item in items[from + 1..to] { item.is_repeat = true }
      } else if to - from > 1 {
        for edit item in items[from..to] { item.word = @word(item.part, known + 8) }
        items[from..to].sort_by_int(item => item.word)
        unsettled.push((from, to, known + 8))
      }

      from = to
    }
  }
}
