// Everything that the researcher can do to a study. Each change is one step for Undo.
import ./answer { Span, Tag, ThemeId }
import ./study { Entry, Split, Study, Wording }

pub type Change =
  | add_answers(List<Entry>)
  | finish(at: Int)
  | tag(at: Int, tag: Tag)
  | untag(at: Int, tag: Tag)
  | rule_out(positions: List<Int>, theme: ThemeId)
  | add_theme(Wording)
  | invent(wording: Wording, at: Int, span: Span)
  | reword(theme: ThemeId, wording: Wording)
  | merge(from: ThemeId, into: ThemeId, wording: Wording)
  | split(theme: ThemeId, split: Split)
  | remove(ThemeId)

// Whether the change is her own no to this theme for this answer.
spec fn decides(change: Change, at: Int, theme: ThemeId) -> Bool {
  match change {
    :finish(finished) => finished == at
    :untag(untagged, tag) => untagged == at and tag.theme == theme
    :rule_out(positions, ruled_out) => positions.has(at) and ruled_out == theme
    else => false
  }
}

pub fn Change.apply(self, edit study: Study) {
  // No change loses an answer, or alters its text or who wrote it.
  claim study.answers.size >= old study.answers.size
  claim every at, answer in old study.answers { study.answers[at].has_same_words(answer) }

  // No answer is ever ruled out on her behalf.
  claim every at, answer in old study.answers {
    every theme in study.answers[at].checked {
      answer.checked.has(theme) or decides(self, at, theme)
    }
  }

  match self {
    :add_answers(entries) => study.add_answers(entries)
    :finish(at) => study.finish(at)
    :tag(at, tag) => study.tag(at, tag)
    :untag(at, tag) => study.untag(at, tag)
    :rule_out(positions, theme) => for at in positions { study.rule_out(at, theme) }
    :add_theme(wording) => _ = study.add_theme(wording)
    :invent(wording, at, span) => {
      theme = study.add_theme(wording)
      study.tag(at, Tag { theme, span })
    }
    :reword(theme, wording) => study.reword(theme, wording)
    :merge(from, into, wording) => study.merge(from, into, wording)
    :split(theme, split) => study.split(theme, split)
    :remove(theme) => study.remove_theme(theme)
  }
}
