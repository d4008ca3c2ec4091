// Sorts parts by their names' keys, eight bytes at a time.
import parallel
import unicode
import ./shop { Entry }

// A newline ends each key, and eight zeros end the list.
pub type Keys { bytes: List<u8>, starts: List<Size> }

pub fn Keys.new(names: [u8], parts: [Entry]) -> Keys {
  if names.is_ascii() {
    var bytes = names.lower_ascii()
    bytes.grow_by(8, 0)
    return Keys { bytes, starts: parts.map(part => part.name_at) }
  }

  keys = parallel.map(parts, part => {
    unicode.name_key(names[part.name_at..].cut('\n').0.utf8() else panic("names are text"))
  })

  var found = Keys { bytes: [], starts: [] }
  for key in keys {
    found.starts.push(found.bytes.size)
    found.bytes.extend("{key}\n")
  }

  found.bytes.grow_by(8, 0)
  found
}

// The eight bytes of a key from `depth` on, as a number that sorts as they do. Zeros follow its
// end.
inline fn Keys.word(self, part: Size, depth: Size) -> Int {
  word = @bytes.load_le64(@starts[part] + depth)
  others = word ^ 0x0a0a_0a0a_0a0a_0a0a
  ends = (others -% 0x0101_0101_0101_0101) & ~others & 0x8080_8080_8080_8080
  kept = (((ends & (0 -% ends)) >> 7) -% 1) & word
  Int.wrap(kept.swap_bytes() ^ (1 << 63))
}

// How many bytes all of these keys start with.
fn Keys.shared_start(self, parts: Size) -> Size {
  first = @bytes[@starts[0]..].cut('\n').0
  parallel.reduce(
    @starts[..parts],
    first.size,
    (size, start) => {
      if @bytes[start..].starts_with(first[..size]) {
        size
      } else {
        first.common_prefix(@bytes[start..]).size
      }
    },
    (a, b) => min(a, b),
  )
}

// `is_repeat` says that the part before this one has the same key.
pub type Ranked { word: Int, pub readonly part: u32, pub readonly is_repeat: Bool = false }

const slice_count = 32

// Sorts the parts, and passes `finish` a slice of them at a time. Parts with the same key stay in
// their order, and come in the same slice.
pub fn Keys.map_sorted<T: Owned, E>(self, finish: pure fn([Ranked]) -> T fails E) -> List<T> {
  require @starts.size > 0

  depth = @shared_start(@starts.size)
  var ranked =
    parallel.filled_by(@starts.size, at => Ranked { word: @word(at, depth), part: u32(at) })
  parallel.sort_by_int(edit ranked, item => item.word)

  bounds = List.filled_by(slice_count + 1, slice => {
    cut = ranked.get(slice * ranked.size / slice_count) else return ranked.size
    ranked.partition_point(item => item.word < cut.word)
  })

  parallel.map_parts(edit ranked, bounds, (_, edit slice) => {
    @break_ties(edit slice, depth)
    finish(slice)
  })
}

// The items are in order of their words at this depth.
fn Keys.break_ties(self, edit items: [Ranked], depth: Size) {
  var unsettled: List<(Size, Size, Size)> = [(0, items.size, depth)]
  while unsettled.pop() is some((first, end, known)) {
    var from = first
    while from < end {
      var to = from + 1
      while to < end and items[to].word == items[from].word { to += 1 }

      has_ended = (items[from].word & 0xff) == 0
      if has_ended {
        for edit item in items[from + 1..to] { item.is_repeat = true }
      } else if to - from > 1 {
        for edit item in items[from..to] { item.word = @word(item.part, known + 8) }
        items[from..to].sort_by_int(item => item.word)
        unsettled.push((from, to, known + 8))
      }

      from = to
    }
  }
}
