// Everything that the researcher can do to a study. Each change is one step for Undo.
import ./answer { Respondent, Span, Tag, ThemeId }
import ./groups { has_let_go, has_taken }
import ./importing/choices { is_update_of }
import ./repeats { has_followed, is_done, is_match, is_passed_over, is_queued_repeat, is_repeat }
import ./study { Batch, Entry, Split, Study, Wording, is_without }
import ./tally { respondents_for, tally }

pub type Change =
  | add(Batch)
  | remove_answer(at: Int)
  | finish(at: Int, skips_repeats: Bool)
  | tag(at: Int, tag: Tag)
  | tag_with_repeats(at: Int, tag: Tag)
  | untag(at: Int, tag: Tag)
  | rule_out(positions: List<Int>, theme: ThemeId)
  | add_theme(Wording)
  | invent(wording: Wording, at: Int, span: Span)
  | reword(theme: ThemeId, wording: Wording, asks_again: Bool)
  | merge(from: ThemeId, into: ThemeId, wording: Wording, asks_again: Bool)
  | split(theme: ThemeId, split: Split)
  | remove(ThemeId)

// The position of the answer that the change removes. A study's only answer stays.
spec fn removed_at(change: Change, before: Study) -> Int? {
  :remove_answer(at) = change else return none
  if 0 <= at < before.answers.size and before.answers.size != 1 { at } else { none }
}

// Where this answer is after the change, or none if it's gone.
spec fn moved_to(change: Change, before: Study, at: Int) -> Int? {
  gone = removed_at(change, before) else return at
  if at < gone { at } else if at > gone { at - 1 } else { none }
}

// Whether the change removes an answer that was read before this place in the order of reading.
spec fn removes_earlier(change: Change, before: Study, turn: Int) -> Bool {
  removed_at(change, before) is some(at)
    and before.answers[at].turn is some(gone)
    and 0 < gone < turn
}

spec fn passes_over(change: Change, before: Study, at: Int) -> Bool {
  change is :finish(finished, true) and is_passed_over(before.answers, finished, at)
}

// Whether the change is her own no to this theme for this answer.
spec fn decides(change: Change, at: Int, theme: ThemeId) -> Bool {
  match change {
    :finish(finished, _) => finished == at
    :untag(untagged, tag) => untagged == at and tag.theme == theme
    :rule_out(positions, ruled_out) => positions.has(at) and ruled_out == theme
    else => false
  }
}

spec fn are_two_themes(study: Study, one: ThemeId, other: ThemeId) -> Bool {
  one != other and study.themes.has(one) and study.themes.has(other)
}

// Whether she has said, as she renames or merges this theme, that its meaning has changed.
spec fn reopens(change: Change, before: Study, theme: ThemeId) -> Bool {
  match change {
    :reword(reworded, _, asks_again) => asks_again and theme == reworded
    :merge(from, into, _, asks_again) =>
      asks_again and theme == into and are_two_themes(before, from, into)
    else => false
  }
}

// Whether this answer has this tag after the change.
spec fn leaves_tag(change: Change, before: Study, at: Int, tag: Tag) -> Bool {
  answer = before.answers.get(at) else return false
  (had, fits) = (answer.tags.has(tag), tag.span.fits(answer.text))
  match change {
    :tag(tagged, added) | :tag_with_repeats(tagged, added)
      if tagged == at and before.themes.has(added.theme) => had or (tag == added and fits)
    :tag_with_repeats(shown, added)
        if before.themes.has(added.theme)
          and is_queued_repeat(before.answers, shown, added.theme, at) => {
      had or is_match(tag, answer.text, added, before.answers[shown].text)
    }
    :invent(_, tagged, span) if tagged == at =>
      had or (tag == Tag { theme: before.next_theme, span } and fits)
    :untag(untagged, removed) if untagged == at => had and tag != removed
    :remove(theme) => had and tag.theme != theme
    :merge(from, into, _, _) if are_two_themes(before, from, into) => {
      was_moved = tag.theme == into and answer.tags.has(Tag { theme: from, span: tag.span })
      was_moved or (had and tag.theme != from)
    }
    :split(theme, split) if before.can_split(theme, split) => {
      side = split.sides.get(at)?.get(tag.span)
      if tag.theme == before.next_theme {
        answer.tags.has(Tag { theme, span: tag.span }) and side is some(:second | :both)
      } else {
        had and (tag.theme != theme or side is some(:first | :both))
      }
    }
    else => had
  }
}

// Whether this answer has been checked for this theme after the change.
spec fn leaves_checked(change: Change, before: Study, at: Int, theme: ThemeId) -> Bool {
  answer = before.answers.get(at) else return false
  if reopens(change, before, theme) { return false }
  had = answer.checked.has(theme)
  match change {
    :finish(finished, _) if finished == at and not answer.is_read() => before.themes.has(theme)
    :untag(untagged, removed) if untagged == at and removed.theme == theme => {
      is_last = every tag in answer.tags { tag == removed or tag.theme != theme }
      had or (answer.is_read() and answer.tags.has(removed) and is_last)
    }
    :rule_out(positions, ruled_out) if positions.has(at) and ruled_out == theme =>
      had or (before.themes.has(theme) and answer.is_waiting(theme))
    :merge(from, into, _, _) if are_two_themes(before, from, into) =>
      had and theme != from and (theme != into or answer.checked.has(from))
    :split(first, split) if before.can_split(first, split) => had and theme != first
    :remove(removed) => had and theme != removed
    else => had
  }
}

// What this theme is called after the change, or none if there's no such theme.
spec fn wording_after(change: Change, before: Study, theme: ThemeId) -> Wording? {
  had = before.themes.get(theme)?.wording
  is_new = theme == before.next_theme
  match change {
    :add_theme(wording) | :invent(wording, _, _) if is_new => wording
    :reword(reworded, wording, _) if reworded == theme and had is not none => wording
    :merge(from, into, wording, _) if are_two_themes(before, from, into) => if theme == from {
      none
    } else if theme == into {
      wording
    } else {
      had
    }
    :split(first, split) if before.can_split(first, split) => if theme == first {
      split.first
    } else if is_new {
      split.second
    } else {
      had
    }
    :remove(removed) if removed == theme => none
    else => had
  }
}

// When a theme that the change leaves counts as having turned up.
spec fn turn_after(change: Change, before: Study, theme: ThemeId) -> Int {
  read = before.answers.count(answer => answer.is_read())
  in_hand = min(read + 1, before.answers.size)
  had = before.themes.get(theme)?.turn else return in_hand
  if change is :merge(from, into, _, _) and are_two_themes(before, from, into) and theme == into {
    return min(had, before.themes[from].turn)
  }

  gone = removed_at(change, before) else return had
  moved =
    min(if removes_earlier(change, before, had) { had - 1 } else { had }, before.answers.size - 1)

  // Only a stored study that was edited by hand can have an answer that's numbered out of range.
  if before.answers[gone].turn is some(turn) and not (1 <= turn <= read) {
    min(moved, read)
  } else {
    moved
  }
}

// Whether the change invents this theme, makes it one half of a split, or reopens it.
spec fn starts_afresh(change: Change, before: Study, theme: ThemeId) -> Bool {
  match change {
    :add_theme(_) | :invent(_, _, _) => theme == before.next_theme
    :split(first, split) =>
      before.can_split(first, split) and (theme == first or theme == before.next_theme)
    else => reopens(change, before, theme)
  }
}

pub fn Change.apply(self, edit study: Study) {
  // No change loses an answer that she didn't remove, or alters its text or who wrote it.
  spec removed = if removed_at(self, old study) is none { 0 } else { 1 }
  claim study.answers.size >= old study.answers.size - removed
  claim every at, answer in old study.answers {
    if moved_to(self, old study, at) is some(now) { study.answers[now].has_same_words(answer) }
  }

  // Removing an answer changes nothing about any other, except its place in the order of reading.
  claim if removed_at(self, old study) is some(gone) {
    is_without(study.answers, old study.answers, gone)
  }

  // It never empties the study, or leaves a theme beyond the end of the curve.
  claim if removed > 0 {
    study.answers.size > 0 and every _, theme in study.themes { theme.turn <= study.answers.size }
  }

  // Answers are only added when she adds them, and each arrives as it was given, and unread.
  spec added = if self is :add(batch) { batch.entries } else { [] }
  claim study.answers.size == old study.answers.size + added.size - removed
  claim every at, entry in added {
    answer = study.answers[old study.answers.size + at]
    entry == Entry { respondent: answer.respondent, question: answer.question, text: answer.text }
      and answer.turn is none
      and answer.tags.is_empty()
  }

  // Done passes over the repeats that come next. Each is read in its turn, and gets the tags and
  // noes of the first to be read of those that it repeats.
  claim every at in 0..old study.answers.size {
    if self is :finish(finished, _) and passes_over(self, old study, at) {
      has_followed(study.answers, old study.answers, finished, at)
    }
  }

  // No other answer is ever ruled out on her behalf.
  claim every at, answer in old study.answers {
    if moved_to(self, old study, at) is some(now) and not passes_over(self, old study, at) {
      every theme in study.answers[now].checked {
        answer.checked.has(theme) or decides(self, at, theme)
      }
    }
  }

  // Each no is recorded, and stands for as long as its theme keeps its meaning.
  claim every at in 0..old study.answers.size {
    if moved_to(self, old study, at) is some(now) and not passes_over(self, old study, at) {
      every theme: ThemeId {
        study.answers[now].checked.has(theme) == leaves_checked(self, old study, at, theme)
      }
    }
  }

  // An answer counts as read from when she finishes it, or it's passed over.
  claim every at, answer in old study.answers {
    if moved_to(self, old study, at) is some(now) {
      study.answers[now].is_read()
        == (answer.is_read()
          or (self is :finish(finished, _) and finished == at)
          or passes_over(self, old study, at))
    }
  }

  // It takes the next place in the order of reading, and only moves up to close a gap.
  claim every at, answer in old study.answers {
    is_first_reading = self is :finish(finished, _) and finished == at and answer.turn is none
    if is_first_reading {
      study.answers[at].turn is some(turn)
        and turn == old study.answers.count(it => it.is_read()) + 1
    } else if moved_to(self, old study, at) is some(now) and not passes_over(self, old study, at) {
      if answer.turn is some(had) and removes_earlier(self, old study, had) {
        study.answers[now].turn is some(turn) and turn == had - 1
      } else {
        study.answers[now].turn == answer.turn
      }
    }
  }

  // An answer whose words are new for its question is never passed over.
  claim if self is :finish(finished, _) {
    every at, answer in old study.answers {
      if study.answers[at].is_read() and not is_done(old study.answers, finished, at) {
        any other, seen in old study.answers {
          is_done(old study.answers, finished, other) and is_repeat(answer, seen)
        }
      }
    }
  }

  // Passing over an answer changes no other, and so none that was read or had a tag.
  claim if self is :finish(finished, _) {
    every at, answer in old study.answers {
      stays_unread = not study.answers[at].is_read()
      if at != finished and (stays_unread or answer.is_read() or not answer.tags.is_empty()) {
        identical(study.answers[at], answer)
      }
    }
  }

  // The themes are just those that she has made and kept, as she worded them.
  claim every theme: ThemeId {
    study.themes.get(theme)?.wording == wording_after(self, old study, theme)
  }

  // Each has its right place on the curve.
  claim every id, theme in study.themes { theme.turn == turn_after(self, old study, id) }

  // A new, split or reopened theme queues every answer that's been read and has no passage in it.
  claim every theme: ThemeId {
    if starts_afresh(self, old study, theme) {
      every answer in study.answers {
        answer.is_waiting(theme) == (answer.is_read() and not answer.mentions(theme))
      }
    }
  }

  // A reopened theme's count is only left complete if every answer has a passage in it.
  claim every theme: ThemeId {
    if reopens(self, old study, theme) {
      tally(study.answers, theme).is_complete() == study.answers.all(it => it.mentions(theme))
    }
  }

  // Every passage is where she put it, and no other appears.
  claim every at in 0..old study.answers.size {
    if moved_to(self, old study, at) is some(now) and not passes_over(self, old study, at) {
      every tag: Tag {
        study.answers[now].tags.has(tag) == leaves_tag(self, old study, at, tag)
      }
    }
  }

  // Once a split has made a second half, neither half has a passage that she didn't put there.
  claim if self is :split(first, split) and study.themes.has(old study.next_theme) {
    every at, answer in study.answers {
      every tag in answer.tags {
        side = split.sides.get(at)?.get(tag.span)
        (tag.theme != first or side is some(:first | :both))
          and (tag.theme != old study.next_theme or side is some(:second | :both))
      }
    }
  }

  // A passage is only lost if she removes its tag or its answer, or deletes its theme.
  claim if self is not :untag(_, _) | :remove(_) {
    every at, answer in old study.answers {
      if moved_to(self, old study, at) is some(now) {
        every tag in answer.tags {
          any kept in study.answers[now].tags { kept.span == tag.span }
        }
      }
    }
  }

  // A merged theme has just the people who were behind either one.
  claim if self is :merge(from, into, _, _) and are_two_themes(old study, from, into) {
    every person: Respondent {
      respondents_for(study.answers, into).has(person)
        == (respondents_for(old study.answers, from).has(person)
          or respondents_for(old study.answers, into).has(person))
    }
  }

  // Only an import gives values. With no answers in it, it changes no answer.
  claim if self is :add(batch) {
    has_taken(study, old study, batch.values)
      and (batch.entries.size > 0 or study.answers == old study.answers)
  } else if removed_at(self, old study) is none {
    identical(study.columns, old study.columns)
  }

  // An import's choices of columns are kept, and nothing else changes them.
  claim if self is :add(batch) {
    is_update_of(study.choices, old study.choices, batch.choices)
  } else {
    identical(study.choices, old study.choices)
  }

  // Someone's values go with their last answer, and nobody else's change.
  claim if removed_at(self, old study) is some(gone) {
    has_let_go(study, old study, old study.answers[gone].respondent)
  }

  match self {
    :add(batch) => study.add(batch)
    :remove_answer(at) => study.remove_answer(at)
    :finish(at, false) => study.finish(at)
    :finish(at, true) => study.finish_with_repeats(at)
    :tag(at, tag) => study.tag(at, tag)
    :tag_with_repeats(at, tag) => study.tag_with_repeats(at, tag)
    :untag(at, tag) => study.untag(at, tag)
    :rule_out(positions, theme) => study.rule_out_all(positions, theme)
    :add_theme(wording) => _ = study.add_theme(wording)
    :invent(wording, at, span) => {
      theme = study.add_theme(wording)
      study.tag(at, Tag { theme, span })
    }
    :reword(theme, wording, asks_again) => {
      study.reword(theme, wording)
      if asks_again { study.reopen(theme) }
    }
    :merge(from, into, wording, asks_again) => if study.can_merge(from, into) {
      study.merge(from, into, wording)
      if asks_again { study.reopen(into) }
    }
    :split(theme, split) => study.split(theme, split)
    :remove(theme) => study.remove_theme(theme)
  }
}
