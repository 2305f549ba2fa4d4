// Counts the people behind each theme, and says whether the count can be trusted yet.
import ./answer { Answer, Respondent, ThemeId }
import ./study { Study, Wording }

// `waiting` answers were read before the theme existed, and `unread` ones haven't been reached.
// Neither has been considered for it.
pub data Tally { respondents: Int, waiting: Int, unread: Int }

pub fn Tally.is_complete(self) -> Bool { @waiting == 0 and @unread == 0 }

pub fn Tally.unconsidered(self) -> Int { @waiting + @unread }

// The screens write a number with commas, and the exports without.
pub fn figure(number: Int, has_commas: Bool) -> Text {
  if has_commas { number.with_commas() } else { "{number}" }
}

pub fn Tally.status(self, has_commas: Bool = false) -> Text {
  claim if @is_complete() { result == "Complete" } else { result.starts_with("Incomplete") }

  if @is_complete() {
    "Complete"
  } else {
    "Incomplete, {figure(@unconsidered(), has_commas)} to consider"
  }
}

// The count as a share of this many people. It's marked with a + while it may still grow.
pub fn Tally.share(self, people: Int) -> Text {
  claim result.ends_with("+") == not @is_complete()

  "{percent(@respondents, people)}%{if @is_complete() { "" } else { "+" }}"
}

// Rounded to the nearest whole number.
pub fn percent(part: Int, whole: Int) -> Int {
  if whole == 0 { 0 } else { (200 * part + whole) / (2 * whole) }
}

// The people who wrote these answers, each listed once.
pub fn everyone(answers: [Answer]) -> Set<Respondent> {
  claim every person: Respondent {
    result.has(person) == any answer in answers { answer.respondent == person }
  }

  Set.of(answers.map(answer => answer.respondent))
}

pub fn respondents_for(answers: [Answer], theme: ThemeId) -> Set<Respondent> {
  claim every person: Respondent {
    result.has(person) == any answer in answers {
      answer.respondent == person and any tag in answer.tags { tag.theme == theme }
    }
  }

  var people = Set<Respondent>()
  for answer in answers {
    if answer.mentions(theme) { people.add(answer.respondent) }
  }

  people
}

pub fn tally(answers: [Answer], theme: ThemeId) -> Tally {
  claim result.respondents == respondents_for(answers, theme).size
  claim result.is_complete() == every answer in answers {
    answer.checked.has(theme) or any tag in answer.tags { tag.theme == theme }
  }

  claim result.waiting == answers.count(answer => answer.is_waiting(theme))
  claim result.waiting + result.unread == answers.count(answer => not answer.is_considered(theme))

  // A count is never called complete while there's an answer that she has neither read nor tagged.
  claim if result.is_complete() {
    every answer in answers { answer.turn is not none or not answer.tags.is_empty() }
  }

  Tally {
    respondents: respondents_for(answers, theme).size,
    waiting: answers.count(answer => answer.is_waiting(theme)),
    unread: answers.count(answer => not answer.is_read() and not answer.is_considered(theme)),
  }
}

pub fn tally_if_merged(take study: Study, from: ThemeId, into: ThemeId, asks_again: Bool) -> Tally {
  study.merge(from, into, Wording { name: "" })
  if asks_again { study.reopen(into) }
  tally(study.answers, into)
}

// How a theme stands just now.
pub data Standing { key id: ThemeId, wording: Wording, tally: Tally }

pub fn standings(study: Study, answers: [Answer]) -> List<Standing> {
  // Every theme is listed once, with its own count over these answers.
  claim result.map(it => it.id) == study.themes.keys()
  claim every it in result {
    study.themes.get(it.id)?.wording == it.wording and it.tally == tally(answers, it.id)
  }

  study.themes.map((id, theme) => Standing {
    id,
    wording: theme.wording,
    tally: tally(answers, id),
  })
}

pub fn ranked(all: [Standing]) -> List<Standing> {
  claim is_permutation(result, all)
  claim every at in 1..result.size {
    result[at - 1].tally.respondents >= result[at].tally.respondents
  }

  all.sorted_by(it => -it.tally.respondents)
}
