test "it keeps what a stable sort would put first" (scores: List<u8>, limit: u8) {
  var largest = Largest<Int>(limit % 6), scored = List<Int>()
  for at, score in scores {
    if score % 8 > largest.bar { largest.add(score % 8, at) }
    if score % 8 > 0 { scored.push(at) }
  }

  expect largest.into_list() == scored.sorted_by(at => -Int(scores[at] % 8)).first_items(limit % 6)
}
