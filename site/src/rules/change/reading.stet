// What a change promises about which answers are read, in what order, and which are passed over.
part of change

// An answer counts as read from when she finishes it, or it's passed over.
spec fn reads_just_those_done(change: Change, before: Study, after: Study) -> Bool {
  every at, answer in before.answers {
    if moved_to(change, before, at) is some(now) {
      after.answers[now].is_read()
        == (answer.is_read()
          or (change is :finish(finished, _) and finished == at)
          or passes_over(change, before, at))
    }
  }
}

// A finished answer takes the next place in the order of reading, and only moves up to close a gap.
spec fn keeps_order_of_reading(change: Change, before: Study, after: Study) -> Bool {
  every at, answer in before.answers {
    is_first_reading = change is :finish(finished, _) and finished == at and answer.turn is none
    if is_first_reading {
      after.answers[at].turn is some(turn) and turn == before.answers.count(it => it.is_read()) + 1
    } else if moved_to(change, before, at) is some(now) and not passes_over(change, before, at) {
      if answer.turn is some(had) and removes_earlier(change, before, had) {
        after.answers[now].turn is some(turn) and turn == had - 1
      } else {
        after.answers[now].turn == answer.turn
      }
    }
  }
}

// Done passes over the repeats that come next. Each is read in its turn, and gets the tags and noes
// of the first to be read of those that it repeats.
spec fn codes_repeats_alike(change: Change, before: Study, after: Study) -> Bool {
  every at in 0..before.answers.size {
    if change is :finish(finished, _) and passes_over(change, before, at) {
      has_followed(after.answers, before.answers, finished, at)
    }
  }
}

// An answer whose words are new for its question is never passed over.
spec fn never_passes_new_words(change: Change, before: Study, after: Study) -> Bool {
  if change is :finish(finished, _) {
    every at, answer in before.answers {
      if after.answers[at].is_read() and not is_done(before.answers, finished, at) {
        any other, seen in before.answers {
          is_done(before.answers, finished, other) and is_repeat(answer, seen)
        }
      }
    }
  }
}

// Passing over an answer changes no other, and so none that was read or had a tag.
spec fn passing_over_changes_no_other(change: Change, before: Study, after: Study) -> Bool {
  if change is :finish(finished, _) {
    every at, answer in before.answers {
      stays_unread = not after.answers[at].is_read()
      if at != finished and (stays_unread or answer.is_read() or not answer.tags.is_empty()) {
        identical(after.answers[at], answer)
      }
    }
  }
}

spec fn passes_over(change: Change, before: Study, at: Int) -> Bool {
  change is :finish(finished, true) and is_passed_over(before.answers, finished, at)
}

// Whether the change removes an answer that was read before this place in the order of reading.
spec fn removes_earlier(change: Change, before: Study, turn: Int) -> Bool {
  removed_at(change, before) is some(at)
    and before.answers[at].turn is some(gone)
    and 0 < gone < turn
}
