// What a change promises about the themes, and their places on the curve.
part of change

// The themes are just those that she has made and kept, as she worded them.
spec fn has_just_her_themes(change: Change, before: Study, after: Study) -> Bool {
  every theme: ThemeId {
    after.themes.get(theme)?.wording == wording_after(change, before, theme)
  }
}

// Each theme has its right place on the curve.
spec fn dates_each_theme(change: Change, before: Study, after: Study) -> Bool {
  every id, theme in after.themes { theme.turn == turn_after(change, before, id) }
}

// What this theme is called after the change, or none if there's no such theme.
spec fn wording_after(change: Change, before: Study, theme: ThemeId) -> Wording? {
  had = before.themes.get(theme)?.wording
  is_new = theme == before.next_theme
  match change {
    :add_theme(wording) | :invent(wording, _, _) if is_new => wording
    :reword(reworded, wording, _) if reworded == theme and had is not none => wording
    :merge(from, into, wording, _) if are_two_themes(before, from, into) => if theme == from {
      none
    } else if theme == into {
      wording
    } else {
      had
    }
    :split(first, split) if before.can_split(first, split) => if theme == first {
      split.first
    } else if is_new {
      split.second
    } else {
      had
    }
    :remove(removed) if removed == theme => none
    else => had
  }
}

// When a theme that the change leaves counts as having turned up.
spec fn turn_after(change: Change, before: Study, theme: ThemeId) -> Int {
  read = before.answers.count(answer => answer.is_read())
  in_hand = min(read + 1, before.answers.size)
  had = before.themes.get(theme)?.turn else return in_hand
  if change is :merge(from, into, _, _) and are_two_themes(before, from, into) and theme == into {
    return min(had, before.themes[from].turn)
  }

  gone = removed_at(change, before) else return had
  moved =
    min(if removes_earlier(change, before, had) { had - 1 } else { had }, before.answers.size - 1)

  // Only a stored study that was edited by hand can have an answer that's numbered out of range.
  if before.answers[gone].turn is some(turn) and not (1 <= turn <= read) {
    min(moved, read)
  } else {
    moved
  }
}

spec fn are_two_themes(study: Study, one: ThemeId, other: ThemeId) -> Bool {
  one != other and study.themes.has(one) and study.themes.has(other)
}
