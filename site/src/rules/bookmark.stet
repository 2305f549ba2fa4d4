// Knows an answer again after another tab has removed an earlier one, and so changed its position.
import ./answer { Answer }
import ./study { Entry, entry_of }

// Twins have the same author, question and words. If one goes there's no telling which, so the
// rest get new bookmarks.
pub data Bookmark { entry: Entry, twins: Int, twins_before: Int }

// A different bookmark for each answer.
pub fn bookmarks(answers: [Answer]) -> List<Bookmark> {
  var seen = Map<Entry, Int>(), marks = List<Bookmark>()
  for answer in answers {
    entry = entry_of(answer)
    marks.push(Bookmark { entry, twins: 0, twins_before: seen.get(entry) else 0 })
    seen.get_or_insert(entry, 0) += 1
  }

  for edit mark in marks { mark.twins = seen[mark.entry] }
  marks
}
