// Everything that the researcher can do to a study. Each change is one step for Undo.
import ./answer { Respondent, Span, Tag, ThemeId }
import ./study { Entry, Split, Study, Wording }
import ./tally { respondents_for }

pub type Change =
  | add_answers(List<Entry>)
  | finish(at: Int)
  | tag(at: Int, tag: Tag)
  | untag(at: Int, tag: Tag)
  | rule_out(positions: List<Int>, theme: ThemeId)
  | add_theme(Wording)
  | invent(wording: Wording, at: Int, span: Span)
  | reword(theme: ThemeId, wording: Wording)
  | merge(from: ThemeId, into: ThemeId, wording: Wording)
  | split(theme: ThemeId, split: Split)
  | remove(ThemeId)

// Whether the change is her own no to this theme for this answer.
spec fn decides(change: Change, at: Int, theme: ThemeId) -> Bool {
  match change {
    :finish(finished) => finished == at
    :untag(untagged, tag) => untagged == at and tag.theme == theme
    :rule_out(positions, ruled_out) => positions.has(at) and ruled_out == theme
    else => false
  }
}

spec fn are_two_themes(study: Study, one: ThemeId, other: ThemeId) -> Bool {
  one != other and study.themes.has(one) and study.themes.has(other)
}

// Whether this answer has this tag after the change.
spec fn leaves_tag(change: Change, before: Study, at: Int, tag: Tag) -> Bool {
  answer = before.answers.get(at) else return false
  (had, fits) = (answer.tags.has(tag), tag.span.fits(answer.text))
  match change {
    :tag(tagged, added) if tagged == at and before.themes.has(added.theme) =>
      had or (tag == added and fits)
    :invent(_, tagged, span) if tagged == at =>
      had or (tag == Tag { theme: before.next_theme, span } and fits)
    :untag(untagged, removed) if untagged == at => had and tag != removed
    :remove(theme) => had and tag.theme != theme
    :merge(from, into, _) if are_two_themes(before, from, into) => {
      was_moved = tag.theme == into and answer.tags.has(Tag { theme: from, span: tag.span })
      was_moved or (had and tag.theme != from)
    }
    :split(theme, split) if before.themes.has(theme) => {
      side = split.sides.get(at)?.get(tag.span) else :first
      if tag.theme == before.next_theme {
        answer.tags.has(Tag { theme, span: tag.span }) and side is :second | :both
      } else {
        had and (tag.theme != theme or side is :first | :both)
      }
    }
    else => had
  }
}

pub fn Change.apply(self, edit study: Study) {
  // No change loses an answer, or alters its text or who wrote it.
  claim study.answers.size >= old study.answers.size
  claim every at, answer in old study.answers { study.answers[at].has_same_words(answer) }

  // No answer is ever ruled out on her behalf.
  claim every at, answer in old study.answers {
    every theme in study.answers[at].checked {
      answer.checked.has(theme) or decides(self, at, theme)
    }
  }

  // Every passage is where she put it, and no other appears.
  claim every at in 0..old study.answers.size {
    every tag: Tag {
      study.answers[at].tags.has(tag) == leaves_tag(self, old study, at, tag)
    }
  }

  // A passage is only lost if she removes its tag or deletes its theme.
  claim if self is not :untag(_, _) | :remove(_) {
    every at, answer in old study.answers {
      every tag in answer.tags {
        any kept in study.answers[at].tags { kept.span == tag.span }
      }
    }
  }

  // A merged theme has just the people who were behind either one.
  claim if self is :merge(from, into, _) and are_two_themes(old study, from, into) {
    every person: Respondent {
      respondents_for(study.answers, into).has(person)
        == (respondents_for(old study.answers, from).has(person)
          or respondents_for(old study.answers, into).has(person))
    }
  }

  match self {
    :add_answers(entries) => study.add_answers(entries)
    :finish(at) => study.finish(at)
    :tag(at, tag) => study.tag(at, tag)
    :untag(at, tag) => study.untag(at, tag)
    :rule_out(positions, theme) => for at in positions { study.rule_out(at, theme) }
    :add_theme(wording) => _ = study.add_theme(wording)
    :invent(wording, at, span) => {
      theme = study.add_theme(wording)
      study.tag(at, Tag { theme, span })
    }
    :reword(theme, wording) => study.reword(theme, wording)
    :merge(from, into, wording) => study.merge(from, into, wording)
    :split(theme, split) => study.split(theme, split)
    :remove(theme) => study.remove_theme(theme)
  }
}
