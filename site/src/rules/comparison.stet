// Sets the questions, or one column's groups, side by side.
import ./answer { Answer, ThemeId }
import ./groups { Group, groups_in }
import ./head_counts {
  adds_up, are_those_in_view, covers, filter_keeps_distinct, groups_add_up, is_counted,
  is_part_under, is_tally_of, is_true_to_label, is_under, keys_cover, size_is_head_count,
}
import ./scope { Scope, is_in_view, question_label, questions }
import ./study { Study }
import ./tally { Standing, Tally, everyone, ranked, respondents_for, standings, tally }

const smallest_sound_base = 30

// What to compare by.
pub type Basis = question | column(Text)

// All, or one group. `scope` is the view narrowed to it, and there's a tally for each theme.
pub data Part { label: Text, scope: Scope, base: Int, tallies: List<Tally> }

// The themes are ranked by their counts in view. The first part is All.
pub data Comparison { themes: List<Standing>, parts: List<Part> }

pub fn Part.has_small_base(self) -> Bool { @base < smallest_sound_base }

// What this study can be compared by.
pub fn bases(study: Study) -> List<Basis> {
  if study.answers.is_empty() { return [] }
  [Basis.question] + study.columns.keys().map(header => Basis.column(header))
}

pub fn Basis.label(self) -> Text {
  match self {
    :question => "Question"
    :column(header) => header
  }
}

// The question or the value that the answer comes under.
fn Basis.key_of(self, answer: Answer, study: Study) -> Text {
  match self {
    :question => answer.question
    :column(header) => study.value_of(answer.respondent, header)
  }
}

// They're in the whole study's order, so that narrowing doesn't shuffle them.
fn Basis.keys(self, study: Study) -> List<Text> {
  claim result.all_distinct(key => key)
  claim every answer in study.answers { result.has(@key_of(answer, study)) }

  match self {
    :question => questions(study)
    :column(header) => groups_in(study, header).map(group => group.value)
  }
}

// A group that's called All has its column put first, to tell it from the total.
fn Basis.group_label(self, key: Str) -> Text {
  if key == "All" { return "{@label()}: All" }
  if self == :question { question_label(key) } else { key }
}

fn Basis.narrowed(self, scope: Scope, key: Str) -> Scope {
  :column(column) = self else return Scope { ..scope, question: key }
  group = Group { column, value: key }
  if scope.groups.has(group) { scope } else { Scope { ..scope, groups: scope.groups + [group] } }
}

fn tally_in(answers: [Answer], theme: ThemeId, scope: Scope, study: Study) -> Tally {
  proved require are_those_in_view(answers, scope, study)
  claim is_tally_of(result, theme, scope, study)

  proof size_is_head_count(respondents_for(answers, theme), theme, scope, study)
  tally(answers, theme)
}

fn part_of(label: Str, scope: Scope, answers: [Answer], themes: [Standing], study: Study) -> Part {
  proved require are_those_in_view(answers, scope, study)
  claim every rank, theme in themes {
    result.tallies[rank].respondents == respondents_for(answers, theme.id).size
  }

  claim result.label == label and result.scope == scope and is_counted(result, themes, study)

  proof size_is_head_count(everyone(answers), none, scope, study)
  Part {
    label,
    scope,
    base: everyone(answers).size,
    tallies: themes.map(theme => tally_in(answers, theme.id, scope, study)),
  }
}

fn group_under(
  key: Text,
  basis: Basis,
  scope: Scope,
  answers: [Answer],
  themes: [Standing],
  study: Study,
) -> Part {
  proved require every answer in answers {
    study.answers.has(answer)
      and is_in_view(answer, scope, study)
      and is_under(answer, key, basis, study)
  }

  proved require every answer in study.answers {
    if is_in_view(answer, scope, study) and is_under(answer, key, basis, study) {
      answers.has(answer)
    }
  }

  proved require answers.size > 0
  claim is_counted(result, themes, study)
  claim is_part_under(result, key, basis, scope, study)
  claim is_true_to_label(result, basis, scope, study)

  part_of(basis.group_label(key), basis.narrowed(scope, key), answers, themes, study)
}

// A part for each question or value that has an answer in view.
fn groups_of(
  basis: Basis,
  all: Part,
  answers: [Answer],
  themes: [Standing],
  study: Study,
) -> List<Part> {
  proved require are_those_in_view(answers, all.scope, study) and is_counted(all, themes, study)
  claim every part in result { is_counted(part, themes, study) }
  claim every part in result { is_true_to_label(part, basis, all.scope, study) }
  claim covers(result, all.scope, study)
  claim if basis is :column(_) { adds_up(all, result) }

  by_key = answers.group_by(answer => basis.key_of(answer, study))
  keys = basis.keys(study).filter(key => by_key.has(key))
  proof filter_keeps_distinct(basis.keys(study), key => by_key.has(key))
  prove every answer in answers { keys.has(basis.key_of(answer, study)) }
  var groups = List<Part>()
  for done, key in keys {
    invariant groups.size == done
    invariant every part in groups { is_counted(part, themes, study) }
    invariant every part in groups { is_true_to_label(part, basis, all.scope, study) }
    invariant every at, part in groups { is_part_under(part, keys[at], basis, all.scope, study) }

    prove every answer in by_key[key] { answers.has(answer) and basis.key_of(answer, study) == key }
    prove every answer in answers {
      if basis.key_of(answer, study) == key { by_key[key].has(answer) }
    }

    groups.push(group_under(key, basis, all.scope, by_key[key], themes, study))
  }

  proof keys_cover(groups, keys, basis, all.scope, study)
  prove if basis is :column(_) { adds_up(all, groups) } by {
    groups_add_up(all, groups, keys, basis.label(), themes, study)
  }

  groups
}

pub fn compare(study: Study, scope: Scope, basis: Basis) -> Comparison {
  // In every cell a person counts once, and only for answers in it. The count is complete exactly
  // when all of those have been considered.
  claim result.parts.size > 0 and result.parts[0].scope == scope
  claim every part in result.parts { is_counted(part, result.themes, study) }

  // Each group has just the answers in view that come under its label, and none is left out.
  claim every part in result.parts[1..] { is_true_to_label(part, basis, scope, study) }
  claim covers(result.parts[1..], scope, study)

  // No group can be taken for the total.
  claim every at, part in result.parts { (part.label == "All") == (at == 0) }

  // A column's groups add up to All, in both counts and bases.
  claim if basis is :column(_) { adds_up(result.parts[0], result.parts[1..]) }

  // The rows are the study's themes, ranked by their counts in view.
  claim every id, _ in study.themes {
    any theme in result.themes { theme.id == id }
  }

  claim result.themes.size == study.themes.size
  claim every rank in 1..result.themes.size {
    result.parts[0].tallies[rank - 1].respondents >= result.parts[0].tallies[rank].respondents
  }

  answers = scope.answers(study)
  themes = ranked(standings(study, answers))
  all = part_of("All", scope, answers, themes, study)
  prove every rank, theme in themes { all.tallies[rank].respondents == theme.tally.respondents }
  groups = groups_of(basis, all, answers, themes, study)
  Comparison { themes, parts: [all] + groups }
}
