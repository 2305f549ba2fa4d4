// What a comparison's figures have to be, and why a column's groups add up. None of this runs.
import ./answer { Answer, Respondent, ThemeId }
import ./comparison { Basis, Part }
import ./scope { Scope, is_in_view }
import ./study { Study }
import ./tally { Standing, Tally }

// Whether this person has an answer in view, with a passage in the theme if one is given.
spec fn is_among(person: Respondent, theme: ThemeId?, scope: Scope, study: Study) -> Bool {
  any answer in study.answers {
    answer.respondent == person
      and is_in_view(answer, scope, study)
      and if theme is some(id) { answer.mentions(id) }
  }
}

// Everyone who wrote one of these answers, once each.
spec fn authors(answers: [Answer]) -> [Respondent] {
  claim result.all_distinct(person => person)
  claim every answer in answers { result.has(answer.respondent) }

  last = answers.last() else return []
  earlier = authors(answers[..answers.size - 1])
  if earlier.has(last.respondent) { earlier } else { earlier + [last.respondent] }
}

// How many of the study's people that is, taking each once.
spec fn head_count(theme: ThemeId?, scope: Scope, study: Study) -> Int {
  authors(study.answers).count(person => is_among(person, theme, scope, study))
}

pub spec fn is_tally_of(counted: Tally, theme: ThemeId, scope: Scope, study: Study) -> Bool {
  counted.respondents == head_count(theme, scope, study)
    and counted.is_complete() == every answer in study.answers {
      if is_in_view(answer, scope, study) { answer.is_considered(theme) }
    }
}

// Whether the part's figures are those of just the answers that its scope has in view.
pub spec fn is_counted(part: Part, themes: [Standing], study: Study) -> Bool {
  part.base == head_count(none, part.scope, study)
    and part.tallies.size == themes.size
    and every rank, theme in themes { is_tally_of(part.tallies[rank], theme.id, part.scope, study) }
}

pub spec fn are_those_in_view(answers: [Answer], scope: Scope, study: Study) -> Bool {
  (every answer in answers {
    study.answers.has(answer) and is_in_view(answer, scope, study)
  })
    and every answer in study.answers {
      if is_in_view(answer, scope, study) { answers.has(answer) }
    }
}

proof fn size_is_count(people: Set<Respondent>, all: [Respondent], test: fn(Respondent) -> Bool) {
  require all.all_distinct(person => person)
  require every person: Respondent { people.has(person) == (all.has(person) and test(person)) }
  claim people.size == all.count(test)

  filter_keeps_distinct(all, test)
  pigeonhole(all.filter(test), person => person, people.keys())
  pigeonhole(people.keys(), person => person, all.filter(test))
}

pub proof fn filter_keeps_distinct<T: Exact>(items: [T], test: fn(T) -> Bool) {
  require items.all_distinct(item => item)
  claim items.filter(test).all_distinct(item => item)

  if items.size > 0 { filter_keeps_distinct(items[..items.size - 1], test) }
}

pub proof fn size_is_head_count(
  people: Set<Respondent>,
  theme: ThemeId?,
  scope: Scope,
  study: Study,
) {
  require every person: Respondent { people.has(person) == is_among(person, theme, scope, study) }
  claim people.size == head_count(theme, scope, study)

  size_is_count(people, authors(study.answers), person => is_among(person, theme, scope, study))
}

// Whether the part has just those answers in view that come under this question or value.
pub spec fn is_part_under(part: Part, key: Text, basis: Basis, scope: Scope, study: Study) -> Bool {
  every answer: Answer {
    is_in_view(answer, part.scope, study)
      == (is_in_view(answer, scope, study) and is_under(answer, key, basis, study))
  }
}

pub spec fn is_true_to_label(part: Part, basis: Basis, scope: Scope, study: Study) -> Bool {
  column: Text = if basis is :column(header) { header } else { "Question" }
  (part.label != "All" and is_part_under(part, part.label, basis, scope, study))
    or (part.label == "{column}: All" and is_part_under(part, "All", basis, scope, study))
    or (basis == :question
      and part.label == "No question"
      and is_part_under(part, "", basis, scope, study))
}

pub spec fn is_under(answer: Answer, key: Text, basis: Basis, study: Study) -> Bool {
  match basis {
    :question => answer.question == key
    :column(header) => group_of(answer.respondent, header, study) == key
  }
}

pub spec fn group_of(person: Respondent, header: Text, study: Study) -> Text {
  study.columns.get(header)?.get(person) else "Not given"
}

// Whether every answer in view is in one of the groups.
pub spec fn covers(groups: [Part], scope: Scope, study: Study) -> Bool {
  every answer in study.answers {
    if is_in_view(answer, scope, study) {
      any part in groups { is_in_view(answer, part.scope, study) }
    }
  }
}

pub proof fn keys_cover(groups: [Part], keys: [Text], basis: Basis, scope: Scope, study: Study) {
  require groups.size == keys.size
  require every at, part in groups { is_part_under(part, keys[at], basis, scope, study) }
  require every answer in study.answers {
    if is_in_view(answer, scope, study) {
      any key in keys { is_under(answer, key, basis, study) }
    }
  }

  claim covers(groups, scope, study)
}

// A person has one value in a column, so each is counted in just one of its groups.
proof fn heads_add_up(
  groups: [Part],
  keys: [Text],
  header: Text,
  theme: ThemeId?,
  scope: Scope,
  study: Study,
) {
  require groups.size == keys.size and keys.all_distinct(key => key)
  require every at, part in groups { is_part_under(part, keys[at], :column(header), scope, study) }
  claim groups.sum(part => head_count(theme, part.scope, study)) == authors(study.answers).count(
    person => is_among(person, theme, scope, study) and keys.has(group_of(person, header, study))
  )

  if groups.size > 0 {
    last = groups.size - 1
    heads_add_up(groups[..last], keys[..last], header, theme, scope, study)
    prove every person: Respondent {
      is_among(person, theme, groups[last].scope, study)
        == (is_among(person, theme, scope, study) and group_of(person, header, study) == keys[last])
    }
  }
}

pub spec fn adds_up(all: Part, groups: [Part]) -> Bool {
  groups.sum(part => part.base) == all.base and every rank, whole in all.tallies {
    groups.sum(part => part.tallies.get(rank)?.respondents else 0) == whole.respondents
  }
}

pub proof fn groups_add_up(
  all: Part,
  groups: [Part],
  keys: [Text],
  header: Text,
  themes: [Standing],
  study: Study,
) {
  require groups.size == keys.size and keys.all_distinct(key => key)
  require every at, part in groups {
    is_part_under(part, keys[at], :column(header), all.scope, study)
  }

  require every answer in study.answers {
    if is_in_view(answer, all.scope, study) { keys.has(group_of(answer.respondent, header, study)) }
  }

  require is_counted(all, themes, study)
    and every part in groups { is_counted(part, themes, study) }
  claim adds_up(all, groups)

  prove every theme: ThemeId? {
    groups.sum(part => head_count(theme, part.scope, study)) == head_count(theme, all.scope, study)
  } by {
    heads_add_up(groups, keys, header, theme, all.scope, study)
  }

  sum_same(groups, part => part.base, part => head_count(none, part.scope, study))
  prove every rank, whole in all.tallies {
    groups.sum(part => part.tallies.get(rank)?.respondents else 0) == whole.respondents
  } by {
    sum_same(
      groups,
      part => part.tallies.get(rank)?.respondents else 0,
      part => head_count(themes[rank].id, part.scope, study),
    )
  }
}
