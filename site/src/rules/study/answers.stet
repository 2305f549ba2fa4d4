// Adding answers and values to a study, and removing them.
part of study

// The answers go in first, so that their authors can be given values.
pub fn Study.add(edit self, batch: Batch) {
  @add_answers(batch.entries)
  @add_values(batch.values)
  @choices.update(batch.choices)
}

pub fn Study.add_answers(edit self, entries: [Entry]) {
  claim @answers == old @answers + entries.map(unread_answer)

  @answers.append(entries.map(unread_answer))
}

fn unread_answer(entry: Entry) -> Answer { Answer(entry.respondent, entry.text, entry.question) }

pub fn Study.add_values(edit self, values: [Value]) {
  // No answer, tag or no changes.
  claim identical(self, Study { ..old self, columns: @columns })
  claim has_taken(self, old self, values)

  people = everyone(@answers)
  for done, value in values {
    invariant has_taken(self, old self, values[..done])

    if not people.has(value.respondent) { continue }
    edit column = @columns.get_or_insert(value.column, Map())
    if not value.text.is_empty() { column[value.respondent] = value.text }
  }
}

pub fn Study.can_remove_answer(self, at: Int) -> Bool {
  @answers.size > 1 and 0 <= at < @answers.size
}

pub fn Study.remove_answer(edit self, at: Int) {
  claim if is_numbered(old @answers) { is_numbered(@answers) }
  claim if old @can_remove_answer(at) {
    is_without(@answers, old @answers, at)
  } else {
    identical(self, old self)
  }

  // The order of reading closes up, and the curve with it.
  claim if old @can_remove_answer(at) {
    every now, answer in @answers {
      was = (old @answers)[if now < at { now } else { now + 1 }]
      answer.turn == was.turn.map(turn => closed_up(turn, (old @answers)[at].turn))
    }
  }

  claim every id: ThemeId { @themes.get(id)?.wording == (old @themes).get(id)?.wording }
  claim if old @can_remove_answer(at) {
    every id, theme in old @themes {
      @themes.get(id)?.turn
        == min(closed_up(theme.turn, (old @answers)[at].turn), turn_in_hand(@answers))
    }
  }

  claim if old @can_remove_answer(at) {
    @read_count() == old @read_count() - (if (old @answers)[at].is_read() { 1 } else { 0 })
  }

  claim if old @can_remove_answer(at) { has_let_go(self, old self, (old @answers)[at].respondent) }

  if not @can_remove_answer(at) { return }
  author = @answers[at].respondent
  gone = @answers.remove(at).turn
  for edit answer in @answers { answer.close_up(gone) }
  prove every now, answer in @answers {
    answer.turn == (old @answers)[if now < at { now } else { now + 1 }].turn.map(
      turn => closed_up(turn, gone)
    )
  }

  prove @answers.count(it => it.is_read()) == old @read_count() - (if gone is none { 0 } else { 1 })
  latest = turn_in_hand(@answers)
  for _, edit theme in @themes { theme.turn = min(closed_up(theme.turn, gone), latest) }
  if not @has_answer_from(author) {
    for _, edit column in @columns { column.swap_remove(author) }
  }
}

// Whether just this answer has gone, and the rest have their own words, author, tags and noes.
pub spec fn is_without(after: [Answer], before: [Answer], gone: Int) -> Bool {
  after.size == before.size - 1 and every at, answer in after {
    was = before[if at < gone { at } else { at + 1 }]
    answer.has_same_words(was) and answer.tags == was.tags and answer.checked == was.checked
  }
}

// Whether the answers that have been read are numbered from 1, with no gap or repeat.
spec fn is_numbered(answers: [Answer]) -> Bool {
  every at, answer in answers {
    if answer.turn is some(turn) {
      1 <= turn <= answers.count(it => it.is_read())
        and every earlier in 0..at { answers[earlier].turn != turn }
    }
  }
}
