// What a change promises about the passages that are tagged.
part of change

// Every passage is where she put it, and no other appears.
spec fn has_just_her_tags(change: Change, before: Study, after: Study) -> Bool {
  every at in 0..before.answers.size {
    if moved_to(change, before, at) is some(now) and not passes_over(change, before, at) {
      every tag: Tag {
        after.answers[now].tags.has(tag) == leaves_tag(change, before, at, tag)
      }
    }
  }
}

// A passage is only lost if she removes its tag or its answer, or deletes its theme.
spec fn loses_no_passage(change: Change, before: Study, after: Study) -> Bool {
  if change is not :untag(_, _) | :remove(_) {
    every at, answer in before.answers {
      if moved_to(change, before, at) is some(now) {
        every tag in answer.tags {
          any kept in after.answers[now].tags { kept.span == tag.span }
        }
      }
    }
  }
}

// Whether this answer has this tag after the change.
spec fn leaves_tag(change: Change, before: Study, at: Int, tag: Tag) -> Bool {
  answer = before.answers.get(at) else return false
  (had, fits) = (answer.tags.has(tag), tag.span.fits(answer.text))
  match change {
    :tag(tagged, added) | :tag_with_repeats(tagged, added)
      if tagged == at and before.themes.has(added.theme) => had or (tag == added and fits)
    :tag_with_repeats(shown, added)
        if before.themes.has(added.theme)
          and is_queued_repeat(before.answers, shown, added.theme, at) => {
      had or is_match(tag, answer.text, added, before.answers[shown].text)
    }
    :invent(_, tagged, span) if tagged == at =>
      had or (tag == Tag { theme: before.next_theme, span } and fits)
    :untag(untagged, removed) if untagged == at => had and tag != removed
    :remove(theme) => had and tag.theme != theme
    :merge(from, into, _, _) if are_two_themes(before, from, into) => {
      was_moved = tag.theme == into and answer.tags.has(Tag { theme: from, span: tag.span })
      was_moved or (had and tag.theme != from)
    }
    :split(theme, split) if before.can_split(theme, split) => {
      side = split.sides.get(at)?.get(tag.span)
      if tag.theme == before.next_theme {
        answer.tags.has(Tag { theme, span: tag.span }) and side is some(:second | :both)
      } else {
        had and (tag.theme != theme or side is some(:first | :both))
      }
    }
    else => had
  }
}
