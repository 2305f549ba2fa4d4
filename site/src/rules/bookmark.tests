type Pick = Int where 0 <= it < 8

test "after a removal, a bookmark finds its own answer, or none if that or its twin went" (
  picks: List<Pick>,
) {
  answers = picks.map(it => Answer(:numbered(it % 2), "{it / 2 % 2}", question: "{it / 4}"))
  before = bookmarks(answers)
  for gone in 0..answers.size {
    after = bookmarks(answers[..gone] + answers[gone + 1..])
    for at, mark in before {
      if picks[at] == picks[gone] {
        expect not after.has(mark)
      } else {
        expect after.find(mark) == (if at < gone { at } else { at - 1 })
      }
    }
  }
}
