// What a change promises about which answers there are, and their words.
part of change

// An answer only comes when she adds it, and only goes when she removes it.
spec fn has_just_the_answers(change: Change, before: Study, after: Study) -> Bool {
  added = if change is :add(batch) { batch.entries } else { [] }
  removed = if removed_at(change, before) is none { 0 } else { 1 }
  after.answers.size == before.answers.size + added.size - removed
}

// No change alters an answer's text or who wrote it.
spec fn keeps_words(change: Change, before: Study, after: Study) -> Bool {
  every at, answer in before.answers {
    if moved_to(change, before, at) is some(now) { after.answers[now].has_same_words(answer) }
  }
}

// Each new answer arrives as it was given, and unread.
spec fn adds_answers_as_given(change: Change, before: Study, after: Study) -> Bool {
  added = if change is :add(batch) { batch.entries } else { [] }
  every at, entry in added {
    answer = after.answers[before.answers.size + at]
    entry == Entry { respondent: answer.respondent, question: answer.question, text: answer.text }
      and answer.turn is none
      and answer.tags.is_empty()
  }
}

// Removing an answer changes nothing about any other, except its place in the order of reading.
spec fn removal_changes_no_other(change: Change, before: Study, after: Study) -> Bool {
  if removed_at(change, before) is some(gone) { is_without(after.answers, before.answers, gone) }
}

// Removing an answer never empties the study, or leaves a theme beyond the end of the curve.
spec fn removal_leaves_room_for_the_curve(change: Change, before: Study, after: Study) -> Bool {
  if removed_at(change, before) is not none {
    after.answers.size > 0 and every _, theme in after.themes { theme.turn <= after.answers.size }
  }
}

// The position of the answer that the change removes. A study's only answer stays.
spec fn removed_at(change: Change, before: Study) -> Int? {
  :remove_answer(at) = change else return none
  if 0 <= at < before.answers.size and before.answers.size != 1 { at } else { none }
}

// Where this answer is after the change, or none if it's gone.
spec fn moved_to(change: Change, before: Study, at: Int) -> Int? {
  gone = removed_at(change, before) else return at
  if at < gone { at } else if at > gone { at - 1 } else { none }
}
