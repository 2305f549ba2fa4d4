// What a change promises about the noes, and so the queues.
part of change

// Each no is recorded, and stands for as long as its theme keeps its meaning.
spec fn has_just_her_noes(change: Change, before: Study, after: Study) -> Bool {
  every at in 0..before.answers.size {
    if moved_to(change, before, at) is some(now) and not passes_over(change, before, at) {
      every theme: ThemeId {
        after.answers[now].checked.has(theme) == leaves_checked(change, before, at, theme)
      }
    }
  }
}

// No answer is ruled out on her behalf, unless it's passed over as a repeat.
spec fn never_says_no_for_her(change: Change, before: Study, after: Study) -> Bool {
  every at, answer in before.answers {
    if moved_to(change, before, at) is some(now) and not passes_over(change, before, at) {
      every theme in after.answers[now].checked {
        answer.checked.has(theme) or decides(change, at, theme)
      }
    }
  }
}

// A new, split or reopened theme queues every answer that's been read and has no passage in it.
spec fn queues_earlier_answers(change: Change, before: Study, after: Study) -> Bool {
  every theme: ThemeId {
    if starts_afresh(change, before, theme) {
      every answer in after.answers {
        answer.is_waiting(theme) == (answer.is_read() and not answer.mentions(theme))
      }
    }
  }
}

// Whether this answer has been checked for this theme after the change.
spec fn leaves_checked(change: Change, before: Study, at: Int, theme: ThemeId) -> Bool {
  answer = before.answers.get(at) else return false
  if reopens(change, before, theme) { return false }
  had = answer.checked.has(theme)
  match change {
    :finish(finished, _) if finished == at and not answer.is_read() => before.themes.has(theme)
    :untag(untagged, removed) if untagged == at and removed.theme == theme => {
      is_last = every tag in answer.tags { tag == removed or tag.theme != theme }
      had or (answer.is_read() and answer.tags.has(removed) and is_last)
    }
    :rule_out(positions, ruled_out) if positions.has(at) and ruled_out == theme =>
      had or (before.themes.has(theme) and answer.is_waiting(theme))
    :merge(from, into, _, _) if are_two_themes(before, from, into) =>
      had and theme != from and (theme != into or answer.checked.has(from))
    :split(first, split) if before.can_split(first, split) => had and theme != first
    :remove(removed) => had and theme != removed
    else => had
  }
}

// Whether the change is her own no to this theme for this answer.
spec fn decides(change: Change, at: Int, theme: ThemeId) -> Bool {
  match change {
    :finish(finished, _) => finished == at
    :untag(untagged, tag) => untagged == at and tag.theme == theme
    :rule_out(positions, ruled_out) => positions.has(at) and ruled_out == theme
    else => false
  }
}

// Whether she has said, as she renames or merges this theme, that its meaning has changed.
spec fn reopens(change: Change, before: Study, theme: ThemeId) -> Bool {
  match change {
    :reword(reworded, _, asks_again) => asks_again and theme == reworded
    :merge(from, into, _, asks_again) =>
      asks_again and theme == into and are_two_themes(before, from, into)
    else => false
  }
}

// Whether the change invents this theme, makes it one half of a split, or reopens it.
spec fn starts_afresh(change: Change, before: Study, theme: ThemeId) -> Bool {
  match change {
    :add_theme(_) | :invent(_, _, _) => theme == before.next_theme
    :split(first, split) =>
      before.can_split(first, split) and (theme == first or theme == before.next_theme)
    else => reopens(change, before, theme)
  }
}
