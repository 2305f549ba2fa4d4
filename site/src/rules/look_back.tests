import ./fixtures { invent, study_of, tag_words }

fn all_read(texts: [Str]) -> Study {
  var study = study_of(texts.map(text => (text, text)))
  for at in 0..texts.size { study.finish(at) }
  study
}

fn index_of(study: Study) -> WordIndex { WordIndex(study.answers.map(answer => answer.text)) }

fn order(study: Study, theme: ThemeId) -> List<Int> {
  index = index_of(study)
  queue(study.answers, theme, clues_for(study, theme, index), index).map(it => it.at)
}

test "more shared words come first, then rarer ones, and ties keep their order" {
  var study = all_read([
    "Fine", "Nice bus", "Good", "Rain", "Shelters leak rain", "Bus", "Bus in rain", "A bus",
  ])
  shelter = invent(edit study, "Shelter")
  tag_words(edit study, 6, shelter, "Bus in rain")
  expect order(study, shelter) == [4, 3, 1, 5, 7, 0, 2]
}

test "each yes teaches the queue the words of its passage" {
  var study = all_read(["Rude", "I get soaked", "No shelter, soaked. Rude too."])
  shelter = invent(edit study, "Shelter")
  expect order(study, shelter) == [2, 0, 1]
  tag_words(edit study, 2, shelter, "No shelter, soaked.")
  expect order(study, shelter) == [1, 0]
}

test "the passage that's offered is the likeliest sentence, or else everything" {
  var study = all_read(["Rude staff. No shelters. Late."])
  shelter = invent(edit study, "Shelter")
  clues = clues_for(study, shelter, index_of(study))
  expect clues.likeliest_passage(study.answers[0].text) == Span { start: 12, end: 24 }
  expect clues.likeliest_passage("Rude. Late.") == Span { start: 0, end: 11 }
}

test "an answer with another form of the theme's word comes first" {
  (name, text) = each(("Speeding", "They speed"), ("Running", "Run more"), ("Timing", "Bad times"))
  var study = all_read(["Fine", text])
  theme = invent(edit study, name)
  expect order(study, theme) == [1, 0]
}
