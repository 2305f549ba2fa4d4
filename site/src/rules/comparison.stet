// Sets the questions, or one column's groups, side by side.
import ./answer { Answer }
import ./scope { Group, Scope, groups_in, question_label, questions }
import ./study { Study }
import ./tally { Standing, Tally, everyone, ranked, standings, tally }

const smallest_sound_base = 30

// What to compare by.
pub type Basis = question | column(Text)

// All, or one group. `scope` is the view narrowed to it, and there's a tally for each theme.
pub data Part { label: Text, scope: Scope, base: Int, tallies: List<Tally> }

// The themes are ranked by their counts in view. The first part is All.
pub data Comparison { themes: List<Standing>, parts: List<Part> }

pub fn Part.has_small_base(self) -> Bool { @base < smallest_sound_base }

// What this study can be compared by.
pub fn bases(study: Study) -> List<Basis> {
  if study.answers.is_empty() { return [] }
  [Basis.question] + study.columns.keys().map(header => Basis.column(header))
}

pub fn Basis.label(self) -> Text {
  match self {
    :question => "Question"
    :column(header) => header
  }
}

// The question or the value that the answer comes under.
fn Basis.key_of(self, answer: Answer, study: Study) -> Text {
  match self {
    :question => answer.question
    :column(header) => study.value_of(answer.respondent, header)
  }
}

// They're in the whole study's order, so that narrowing doesn't shuffle them.
fn Basis.keys(self, study: Study) -> List<Text> {
  match self {
    :question => questions(study)
    :column(header) => groups_in(study, header).map(group => group.value)
  }
}

fn Basis.narrowed(self, scope: Scope, key: Str) -> Scope {
  :column(column) = self else return Scope { ..scope, question: key }
  group = Group { column, value: key }
  if scope.groups.has(group) { scope } else { Scope { ..scope, groups: scope.groups + [group] } }
}

fn part_of(label: Str, scope: Scope, answers: [Answer], themes: [Standing]) -> Part {
  Part {
    label,
    scope,
    base: everyone(answers).size,
    tallies: themes.map(theme => tally(answers, theme.id)),
  }
}

pub fn compare(study: Study, scope: Scope, basis: Basis) -> Comparison {
  answers = scope.answers(study)
  themes = ranked(standings(study, answers))
  by_key = answers.group_by(answer => basis.key_of(answer, study))
  groups = basis.keys(study).filter(key => by_key.has(key)).map(key => {
    label = if basis == :question { question_label(key) } else { key }
    part_of(label, basis.narrowed(scope, key), by_key[key], themes)
  })

  Comparison { parts: [part_of("All", scope, answers, themes)] + groups, themes }
}
