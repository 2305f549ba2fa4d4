// Everything that the researcher can do to a study. Each change is one step for Undo.
import ./answer { Respondent, Span, Tag, ThemeId }
import ./groups { has_let_go, has_taken }
import ./importing/choices { is_update_of }
import ./repeats { has_followed, is_done, is_match, is_passed_over, is_queued_repeat, is_repeat }
import ./study { Batch, Entry, Split, Study, Wording, is_without }
import ./tally { respondents_for, tally }

// These spell out the claims on `apply`, a group to a file. The two about counts are written in
// place, since inside a spec function the prover can't take it that the counting code returns.
part change/answers, change/reading, change/tags, change/noes, change/themes, change/columns

pub type Change =
  | add(Batch)
  | remove_answer(at: Int)
  | finish(at: Int, skips_repeats: Bool)
  | tag(at: Int, tag: Tag)
  | tag_with_repeats(at: Int, tag: Tag)
  | untag(at: Int, tag: Tag)
  | rule_out(positions: List<Int>, theme: ThemeId)
  | add_theme(Wording)
  | invent(wording: Wording, at: Int, span: Span)
  | reword(theme: ThemeId, wording: Wording, asks_again: Bool)
  | merge(from: ThemeId, into: ThemeId, wording: Wording, asks_again: Bool)
  | split(theme: ThemeId, split: Split)
  | remove(ThemeId)

pub fn Change.apply(self, edit study: Study) {
  // Which answers there are, and their words.
  claim has_just_the_answers(self, old study, study)
  claim keeps_words(self, old study, study)
  claim adds_answers_as_given(self, old study, study)
  claim removal_changes_no_other(self, old study, study)
  claim removal_leaves_room_for_the_curve(self, old study, study)

  // Which answers are read, in what order, and which are passed over.
  claim reads_just_those_done(self, old study, study)
  claim keeps_order_of_reading(self, old study, study)
  claim codes_repeats_alike(self, old study, study)
  claim never_passes_new_words(self, old study, study)
  claim passing_over_changes_no_other(self, old study, study)

  // The passages that are tagged.
  claim has_just_her_tags(self, old study, study)
  claim loses_no_passage(self, old study, study)

  // The noes, and so the queues.
  claim has_just_her_noes(self, old study, study)
  claim never_says_no_for_her(self, old study, study)
  claim queues_earlier_answers(self, old study, study)

  // The themes, and their places on the curve.
  claim has_just_her_themes(self, old study, study)
  claim dates_each_theme(self, old study, study)

  // People's values, and her choices of columns.
  claim takes_values_from_imports(self, old study, study)
  claim drops_values_with_last_answer(self, old study, study)
  claim takes_choices_from_imports(self, old study, study)

  // The counts. A merged theme has just the people who were behind either one.
  claim if self is :merge(from, into, _, _) and are_two_themes(old study, from, into) {
    every person: Respondent {
      respondents_for(study.answers, into).has(person)
        == (respondents_for(old study.answers, from).has(person)
          or respondents_for(old study.answers, into).has(person))
    }
  }

  // A reopened theme's count is only left complete if every answer has a passage in it.
  claim every theme: ThemeId {
    if reopens(self, old study, theme) {
      tally(study.answers, theme).is_complete() == study.answers.all(it => it.mentions(theme))
    }
  }

  match self {
    :add(batch) => study.add(batch)
    :remove_answer(at) => study.remove_answer(at)
    :finish(at, false) => study.finish(at)
    :finish(at, true) => study.finish_with_repeats(at)
    :tag(at, tag) => study.tag(at, tag)
    :tag_with_repeats(at, tag) => study.tag_with_repeats(at, tag)
    :untag(at, tag) => study.untag(at, tag)
    :rule_out(positions, theme) => study.rule_out_all(positions, theme)
    :add_theme(wording) => _ = study.add_theme(wording)
    :invent(wording, at, span) => {
      theme = study.add_theme(wording)
      study.tag(at, Tag { theme, span })
    }
    :reword(theme, wording, asks_again) => {
      study.reword(theme, wording)
      if asks_again { study.reopen(theme) }
    }
    :merge(from, into, wording, asks_again) => if study.can_merge(from, into) {
      study.merge(from, into, wording)
      if asks_again { study.reopen(into) }
    }
    :split(theme, split) => study.split(theme, split)
    :remove(theme) => study.remove_theme(theme)
  }
}
