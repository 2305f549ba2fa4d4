// What a change promises about people's values, and her choices of columns.
part of change

// Only an import gives values. With no answers in it, it changes no answer.
spec fn takes_values_from_imports(change: Change, before: Study, after: Study) -> Bool {
  if change is :add(batch) {
    has_taken(after, before, batch.values)
      and (batch.entries.size > 0 or after.answers == before.answers)
  } else if removed_at(change, before) is none {
    identical(after.columns, before.columns)
  }
}

// Someone's values go with their last answer, and nobody else's change.
spec fn drops_values_with_last_answer(change: Change, before: Study, after: Study) -> Bool {
  if removed_at(change, before) is some(gone) {
    has_let_go(after, before, before.answers[gone].respondent)
  }
}

// An import's choices of columns are kept, and nothing else changes them.
spec fn takes_choices_from_imports(change: Change, before: Study, after: Study) -> Bool {
  if change is :add(batch) {
    is_update_of(after.choices, before.choices, batch.choices)
  } else {
    identical(after.choices, before.choices)
  }
}
