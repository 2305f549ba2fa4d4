// Reading a study's answers, tagging them and ruling them out.
part of study

pub fn Study.finish(edit self, at: Int) {
  // An answer that's read is considered for just the themes that exist now.
  claim if 0 <= at < @answers.size and not (old @answers)[at].is_read() {
    every id: ThemeId { @answers[at].is_considered(id) == @themes.has(id) }
  }

  turn = @read_count() + 1
  if edit @answers.get(at) is some(answer) { answer.finish(turn, @themes.keys()) }
}

// Finishes this answer, and passes over the repeats that come next.
pub fn Study.finish_with_repeats(edit self, at: Int) {
  claim identical(self, Study { ..old self, answers: @answers })
    and @answers.size == old @answers.size
  claim every next, was in old @answers {
    now = @answers[next]
    if is_passed_over(old @answers, at, next) {
      now.has_same_words(was) and has_followed(@answers, old @answers, at, next)
    } else if next == at and not was.is_read() {
      now.has_same_words(was)
        and now.tags == was.tags
        and now.checked == @themes.keys()
        and now.turn is some(turn)
        and turn == old @read_count() + 1
    } else {
      identical(now, was)
    }
  }

  sources = repeats_after(@answers, at)
  @finish(at)
  spec finished = @answers
  prove sources.is_empty() or @read_count() == old @read_count() + 1
  prove not sources.has(at)
  @code_repeats(sources)
  prove every next in 0..@answers.size {
    range_list(0, next).count(it => sources.has(it))
      == range_list(0, next).count(it => is_passed_over(old @answers, at, it))
  }

  prove every next, source in sources {
    is_source(old @answers, at, next, source)
      and identical(@answers[source], finished[source])
      and is_coded_like(@answers[next], @answers[source])
  }

  prove every next, _ in sources {
    @answers[next].turn is some(turn)
      and turn
        == old @read_count()
          + 2
          + range_list(0, next).count(it => is_passed_over(old @answers, at, it))
  }

  prove every next, source in sources { has_followed(@answers, old @answers, at, next) } by {
    prove 0 <= source < @answers.size and follows(@answers, old @answers, at, next, source)
  }
}

fn Study.code_repeats(edit self, sources: Map<Int, Int>) {
  proved require every at, source in sources {
    0 <= at < @answers.size
      and 0 <= source < @answers.size
      and not sources.has(source)
      and @answers[at].tags.is_empty()
  }

  claim identical(self, Study { ..old self, answers: @answers })
  claim are_coded(self, old self, sources, @answers.size)

  var turn = @read_count()
  for next in 0..@answers.size {
    invariant identical(self, Study { ..old self, answers: @answers })
    invariant are_coded(self, old self, sources, next)
    invariant turn == old @read_count() + range_list(0, next).count(it => sources.has(it))

    source = sources.get(next) else continue
    turn += 1
    @answers[next].code_like(copy @answers[source], turn)
  }
}

pub fn Study.tag(edit self, at: Int, tag: Tag) {
  if @themes.has(tag.theme) and edit @answers.get(at) is some(answer) { answer.tag(tag) }
}

// Also tags the matching words of each answer in the theme's queue that repeats this one.
pub fn Study.tag_with_repeats(edit self, at: Int, tag: Tag) {
  claim has_only_tagged(self, old self)
  claim every other, was in old @answers {
    every it: Tag {
      is_added = if other == at {
        it == tag and it.span.fits(was.text)
      } else {
        is_queued_repeat(old @answers, at, tag.theme, other)
          and is_match(it, was.text, tag, (old @answers)[at].text)
      }

      @answers[other].tags.has(it) == (was.tags.has(it) or (@themes.has(tag.theme) and is_added))
    }
  }

  text = copy (@answers.get(at)?.text else return)
  if not tag.span.fits(text) { return }
  others = queued_repeats(@answers, at, tag.theme)
  for done, next in others {
    invariant has_only_tagged(self, old self)
    invariant every other, was in old @answers {
      every it: Tag {
        is_added = others[..done].has(other) and is_match(it, was.text, tag, text)
        @answers[other].tags.has(it) == (was.tags.has(it) or (@themes.has(tag.theme) and is_added))
      }
    }

    @tag(next, Tag { ..tag, span: matching_span(tag.span, text, @answers[next].text) })
  }

  @tag(at, tag)
}

// Whether nothing has changed but the answers' tags.
spec fn has_only_tagged(after: Study, before: Study) -> Bool {
  identical(after, Study { ..before, answers: after.answers })
    and after.answers.size == before.answers.size
    and every at, was in before.answers {
      now = after.answers[at]
      now.has_same_words(was) and now.turn == was.turn and now.checked == was.checked
    }
}

pub fn Study.untag(edit self, at: Int, tag: Tag) {
  if edit @answers.get(at) is some(answer) { answer.untag(tag) }
}

pub fn Study.rule_out(edit self, at: Int, id: ThemeId) {
  if @themes.has(id) and edit @answers.get(at) is some(answer) { answer.rule_out(id) }
}

pub fn Study.rule_out_all(edit self, positions: [Int], id: ThemeId) {
  claim is_ruled_out(self, old self, positions, id)

  for done, at in positions {
    invariant is_ruled_out(self, old self, positions[..done], id)

    @rule_out(at, id)
  }
}

// Whether all that has changed is a no to this theme, for each of these answers that was waiting.
spec fn is_ruled_out(after: Study, before: Study, positions: [Int], id: ThemeId) -> Bool {
  identical(after.themes, before.themes)
    and after.answers.size == before.answers.size
    and every at, answer in before.answers {
      now = after.answers[at]
      is_no = positions.has(at) and before.themes.has(id) and answer.is_waiting(id)
      now.has_same_words(answer)
        and now.turn == answer.turn
        and now.tags == answer.tags
        and every theme: ThemeId {
          now.checked.has(theme) == (answer.checked.has(theme) or (is_no and theme == id))
        }
    }
}
