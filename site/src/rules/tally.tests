import ./fixtures { invent, study_of, tag_words }
import ./study { Entry }

test "a respondent with several passages and answers counts once" {
  var study = study_of([("Ann", "Late, so late"), ("Ann", "Slow"), ("Bo", "Late"), ("Cy", "Fine")])
  delays = invent(edit study, "Delays")
  tag_words(edit study, 0, delays, "Late")
  tag_words(edit study, 0, delays, "so late")
  tag_words(edit study, 1, delays, "Slow")
  tag_words(edit study, 2, delays, "Late")
  expect tally(study.answers, delays) == Tally { respondents: 2, waiting: 0, unread: 1 }
}

test "a count is complete only while every answer has been considered" {
  var study = study_of([("Ann", "Fine"), ("Bo", "Late")])
  study.finish(0)
  delays = invent(edit study, "Delays")
  expect tally(study.answers, delays) == Tally { respondents: 0, waiting: 1, unread: 1 }
  study.finish(1)
  expect not tally(study.answers, delays).is_complete()
  study.rule_out(0, delays)
  expect tally(study.answers, delays).is_complete()
  study.add_answers([Entry { respondent: :numbered(3), text: "Slow" }])
  expect not tally(study.answers, delays).is_complete()
}
