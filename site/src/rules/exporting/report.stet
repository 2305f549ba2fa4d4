// The report: each theme's count, with its quotations.
import ../curve { Curve }
import ../quotations { quotations_for }
import ../scope { Scope, with_choices }
import ../study { Study }
import ../tally { Standing, everyone, ranked, standings }

// The report is plain text, which has nothing to escape.
pub fn report(study: Study, scope: Scope = Scope {}) -> Text {
  answers = scope.answers(study)
  (read, people) = (answers.count(answer => answer.is_read()), everyone(answers).size)
  var text = """
    {with_choices(study.title, scope.labels())}
    {read} of {answers.size} answers read, from {people.with_noun("respondent", "respondents")}.
    {if scope.is_whole() { "" } else { "In the whole study: " }}{Curve(study).summary()}

    """
  for theme in ranked(standings(study, answers)) {
    text.add(report_heading(theme, people))
    for quotation in quotations_for(answers, theme.id) {
      text.add("\n“{quotation.text}” ({quotation.respondent.label()})\n")
    }
  }

  text
}

fn report_heading(theme: Standing, people: Int) -> Text {
  (name, counted) = (theme.wording.name, theme.tally)
  note = if theme.wording.note.is_empty() { "" } else { "{theme.wording.note}\n" }
  count = "{counted.respondents} of {people} ({counted.share(people)}). {counted.status()}."
  "\n\n{name}\n{"-".repeat(name.char_count())}\n{note}Respondents: {count}\n"
}
