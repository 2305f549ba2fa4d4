// Inventing, rewording, reopening, deleting, merging and splitting a study's themes.
part of study

pub fn Study.add_theme(edit self, wording: Wording) -> ThemeId {
  claim @themes.has(result) and not (old @themes).has(result)
  claim identical(@answers, old @answers)

  // Every answer that has been read is queued for the new theme.
  claim every answer in @answers {
    not answer.is_considered(result) and answer.is_waiting(result) == answer.is_read()
  }

  id = @next_theme
  @themes[id] = Theme { wording, turn: turn_in_hand(@answers) }
  @next_theme = ThemeId(Int(id) + 1)
  id
}

pub fn Study.reword(edit self, id: ThemeId, wording: Wording) {
  if edit @themes.get(id) is some(theme) { theme.wording = wording }
}

pub fn Study.reopen(edit self, id: ThemeId) {
  claim identical(self, Study { ..old self, answers: @answers })
    and @answers.size == old @answers.size

  // Its noes go, and nothing else changes.
  claim every at, answer in old @answers {
    now = @answers[at]
    now.has_same_words(answer)
      and now.turn == answer.turn
      and now.tags == answer.tags
      and every theme: ThemeId {
        now.checked.has(theme) == (answer.checked.has(theme) and theme != id)
      }
  }

  claim every person: Respondent {
    respondents_for(@answers, id).has(person) == respondents_for(old @answers, id).has(person)
  }

  for edit answer in @answers { answer.reopen(id) }
}

pub fn Study.remove_theme(edit self, id: ThemeId) {
  for edit answer in @answers { answer.forget(id) }
  @themes.retain((other, _) => other != id)
}

pub fn Study.can_merge(self, from: ThemeId, into: ThemeId) -> Bool {
  from != into and @themes.has(from) and @themes.has(into)
}

// The merged theme dates from whichever of the two turned up first.
pub fn Study.merge(edit self, from: ThemeId, into: ThemeId, wording: Wording) {
  claim @answers.size == old @answers.size
  claim if old @can_merge(from, into) {
    every at, answer in @answers { is_merge_of(answer, (old @answers)[at], from, into) }
  }

  // No passage is lost.
  claim every at, answer in old @answers {
    every tag in answer.tags {
      @answers[at].tags.has(tag) or @answers[at].tags.has(Tag { theme: into, span: tag.span })
    }
  }

  // Every passage of either theme ends up in the merged one, and no other appears.
  claim if old @can_merge(from, into) {
    every at, answer in old @answers {
      every tag: Tag {
        was_moved = tag.theme == into and answer.tags.has(Tag { theme: from, span: tag.span })
        @answers[at].tags.has(tag) == (was_moved or (tag.theme != from and answer.tags.has(tag)))
      }
    }
  }

  // The two themes become one, and the rest are as they were.
  claim if old @can_merge(from, into) {
    turn = min((old @themes)[from].turn, (old @themes)[into].turn)
    not @themes.has(from) and @themes.get(into) == Theme { wording, turn }
  }

  claim every id: ThemeId {
    id == from or id == into or @themes.get(id) == old @themes.get(id)
  }

  // A no carries over if it was a no to both.
  claim if old @can_merge(from, into) {
    every at, answer in old @answers {
      every id: ThemeId {
        @answers[at].checked.has(id) == is_merged_check(id, answer.checked, from, into)
      }
    }
  }

  // The merged theme has just the people who were behind either one.
  claim if old @can_merge(from, into) {
    every person: Respondent {
      respondents_for(@answers, into).has(person)
        == (respondents_for(old @answers, from).has(person)
          or respondents_for(old @answers, into).has(person))
    }
  }

  if not @can_merge(from, into) { return }
  for edit answer in @answers { answer.merge(from, into) }
  @themes[into] = Theme { wording, turn: min(@themes[from].turn, @themes[into].turn) }
  @themes.retain((id, _) => id != from)
}

// A theme can't be split until she has sorted every one of its passages.
pub fn Study.can_split(self, id: ThemeId, split: Split) -> Bool {
  claim result
    == (@themes.has(id) and every at, answer in @answers {
      every tag in answer.tags {
        tag.theme != id or split.sides.get(at)?.get(tag.span) is not none
      }
    })

  @themes.has(id)
    and every at, answer in @answers { answer.is_sorted(id, split.sides.get(at) else Map()) }
}

// The first half keeps the theme's id, and so its color and its key.
pub fn Study.split(edit self, id: ThemeId, split: Split) {
  spec goes_ahead = old @can_split(id, split)
  claim goes_ahead or identical(self, old self)

  // The halves are worded as she asked.
  claim if goes_ahead {
    @themes.get(id)?.wording == split.first
      and @themes.get(old @next_theme)?.wording == split.second
  }

  // The first half keeps the theme's place on the curve, and the second turns up now.
  claim if goes_ahead and (old @themes).get(id) is some(whole) {
    @themes.get(id)?.turn == whole.turn
      and @themes.get(old @next_theme)?.turn == min(old @read_count() + 1, @answers.size)
  }

  claim every other: ThemeId {
    other == id or other == old @next_theme or @themes.get(other) == old @themes.get(other)
  }

  // Every answer that's been read is queued for each half that it has no passage in.
  claim if goes_ahead {
    every answer in @answers {
      every half in [id, old @next_theme] { answer.is_considered(half) == answer.mentions(half) }
    }
  }

  // No passage is lost.
  claim every at, answer in old @answers {
    every tag in answer.tags {
      @answers[at].tags.has(tag)
        or @answers[at].tags.has(Tag { theme: old @next_theme, span: tag.span })
    }
  }

  // Each passage goes to the half that she chose, or to both.
  claim if goes_ahead {
    every at, answer in old @answers {
      every tag: Tag {
        side = split.sides.get(at)?.get(tag.span)
        @answers[at].tags.has(tag) == is_split_tag(tag, answer.tags, id, old @next_theme, side)
      }
    }
  }

  // A split rules nothing out, and every other theme keeps its noes.
  claim every at, answer in old @answers {
    every theme: ThemeId {
      @answers[at].checked.has(theme)
        == (answer.checked.has(theme) and not (goes_ahead and theme == id))
    }
  }

  if not @can_split(id, split) { return }
  @reword(id, split.first)
  second = @add_theme(split.second)
  for at in 0..@answers.size {
    // The answers before this one have been sorted, and the rest haven't been touched.
    invariant @answers.size == old @answers.size
    invariant every later in at..@answers.size { identical(@answers[later], (old @answers)[later]) }
    invariant every done in 0..at {
      every tag: Tag {
        side = split.sides.get(done)?.get(tag.span)
        @answers[done].tags.has(tag)
          == is_split_tag(tag, (old @answers)[done].tags, id, second, side)
      }
    }

    @answers[at].split(id, second, split.sides.get(at) else Map())
  }
}
