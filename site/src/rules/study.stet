// A whole piece of research: the answers, and the themes that have been invented for them.
//
// An answer is known by its position, which changes if an earlier one is removed. A change that
// names an answer or a theme that isn't there does nothing.
import json { Json }
import text_search
import unicode
import ./answer {
  Answer, Respondent, Side, Span, Tag, ThemeId, closed_up, is_coded_like, is_merge_of,
  is_merged_check, is_split_tag,
}
import ./groups { Value, has_let_go, has_taken, not_given }
import ./importing/choices { Choices }
import ./repeats {
  are_coded, follows, has_followed, is_match, is_passed_over, is_queued_repeat, is_source,
  matching_span, queued_repeats, repeats_after,
}
import ./tally { everyone, respondents_for }

// The changes to a study are in these files.
part study/answers, study/coding, study/themes

// What the researcher calls a theme, and her note on what belongs in it.
pub data Wording { name: Text, note: Text = "" }

// `turn` is the place, in the order of reading, of the answer that was in hand when it was named.
pub data Theme { wording: Wording, turn: Int }

// An answer as it's imported, before anything is known about it.
pub data Entry { respondent: Respondent, text: Text, question: Text = "" }

pub fn entry_of(answer: Answer) -> Entry {
  Entry { respondent: answer.respondent, question: answer.question, text: answer.text }
}

// All that one import brings.
pub data Batch { entries: List<Entry>, values: List<Value> = [], choices: Choices = Choices {} }

// `sides` says where each passage goes, by its answer and its span.
pub data Split { first: Wording, second: Wording, sides: Map<Int, Map<Span, Side>> = Map() }

pub type Study {
  pub readonly title: Text,
  pub readonly answers: List<Answer>,
  pub readonly themes: Map<ThemeId, Theme>,
  pub readonly next_theme: ThemeId,

  // The columns to compare by. Under each header is the value of each person who has one.
  pub readonly columns: Map<Text, Map<Respondent, Text>> = Map(),

  // What she chose for the columns of the tables that she has imported.
  pub readonly choices: Choices = Choices {},
}
  claim every id, _ in @themes { id < @next_theme }

  // Nothing is known about a theme that doesn't exist, so a new one starts with a clean slate.
  claim every answer in @answers {
    every tag in answer.tags { @themes.has(tag.theme) }
  }
  claim every answer in @answers {
    every id in answer.checked { @themes.has(id) }
  }

  // No theme turned up later than the answer that's in hand.
  // allow(slow-guard): it's one pass over the answers for each theme, as counting them is.
  claim every _, theme in @themes {
    0 <= theme.turn <= @answers.count(answer => answer.is_read()) + 1
  }

pub Study is Json

pub fn Study.new(title: Str = "") -> Study {
  Study { title, answers: [], themes: Map(), next_theme: ThemeId(0) }
}

pub fn Study.read_count(self) -> Int { @answers.count(answer => answer.is_read()) }

// The latest place in the order of reading at which a theme can have turned up.
fn turn_in_hand(answers: [Answer]) -> Int {
  min(answers.count(answer => answer.is_read()) + 1, answers.size)
}

pub fn Study.next_unread(self) -> Int? { @answers.find_where(answer => not answer.is_read()) }

pub fn Study.theme_named(self, name: Str) -> ThemeId? {
  @themes.keys().first_where(id => text_search.equals_no_case(@themes[id].wording.name, name))
}

// Why a name can't be given to a theme that takes the place of those in `replaced`.
pub fn Study.name_problem(self, typed: Str, replaced: [ThemeId]) -> Text? {
  name = unicode.trim(typed)
  if name.is_empty() { return "Give the theme a name." }
  if replaced.has(try @theme_named(name)) { return none }
  "There's already a theme called “{name}”."
}

pub fn Study.stored_value(self, person: Respondent, column: Str) -> read Text? {
  @columns.get(column)?.get(person)
}

// The group that this person is in, under this column.
pub fn Study.value_of(self, person: Respondent, column: Str) -> Text {
  @stored_value(person, column) else not_given
}

pub fn Study.has_answer_from(self, person: Respondent) -> Bool {
  @answers.any(answer => answer.respondent == person)
}
