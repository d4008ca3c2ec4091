import sim

test "parts are sorted by their keys, and repeats are marked" (count: u8, start: u8) {
  pieces: List<Text> = ["a", "A", "Z", "[@", " z", "abcdefg", "ABCDEFGH", "É", "e\u{301}"]
  choices = if count % 2 == 0 { pieces[..7] } else { pieces[..] }
  names = List.filled_by(1 + count % 50, _ => {
    "pn".repeat(start % 6)
      + List.filled_by(1 + Sim.below(3), _ => sim.one_of(choices)).join("").trim()
  })

  var bytes = List<u8>(), parts = List<Entry>()
  for name in names {
    parts.push(Entry { first: 0, name_at: bytes.size, size: 1, quantity: 0 })
    bytes.extend("{name}\n")
  }

  keys = names.map(name => unicode.name_key(name))
  slices = map_sorted(bytes, parts, slice => slice.list())
  expect slices.all(slice => not (slice.first()?.is_repeat else false))
  expect slices.flatten().map(item => (Int(item.part), item.is_repeat))
    == List
      .filled_by(keys.size, at => (at, keys[..at].has(keys[at])))
      .sorted_by(item => keys[item.0])
}
