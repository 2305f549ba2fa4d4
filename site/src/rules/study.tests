import ./fixtures { invent, span_of, study_of, tag_words }
import ./tally { Tally, tally }

test "someone who raised both of two merged themes counts once" {
  var study = study_of([("Ann", "Late"), ("Ann", "Slow"), ("Bo", "Late and slow"), ("Cy", "Slow")])
  (late, slow) = (invent(edit study, "Late"), invent(edit study, "Slow"))
  tag_words(edit study, 0, late, "Late")
  tag_words(edit study, 1, slow, "Slow")
  tag_words(edit study, 2, late, "Late and slow")
  tag_words(edit study, 2, slow, "Late and slow")
  tag_words(edit study, 3, slow, "Slow")
  study.merge(slow, late, Wording { name: "Delays" })
  expect tally(study.answers, late).respondents == 3
  expect study.answers[2].tags.size == 1
  expect study.themes.map((_, theme) => theme.wording.name) == ["Delays"]
}

test "a no to just one of two merged themes is asked again" (is_into_older: Bool) {
  var study = study_of([("Ann", "Slow"), ("Bo", "Fine")])
  older = invent(edit study, "Late")
  study.finish(0)
  newer = invent(edit study, "Slow")
  study.finish(1)
  (from, into) = if is_into_older { (newer, older) } else { (older, newer) }
  study.merge(from, into, Wording { name: "Delays" })
  expect tally(study.answers, into) == Tally { respondents: 0, waiting: 1, unread: 0 }
  expect study.themes[into].turn == 1
}

test "a split shares out the passages and queues every other answer for each half" {
  var study = study_of([("Ann", "Dear"), ("Bo", "No change"), ("Cy", "Tickets"), ("Di", "Fine")])
  fares = invent(edit study, "Fares")
  for at, passage in ["Dear", "No change", "Tickets"] { tag_words(edit study, at, fares, passage) }
  for at in 0..4 { study.finish(at) }

  var split = Split { first: Wording { name: "Price" }, second: Wording { name: "Paying" } }
  split.sides.get_or_insert(1, Map())[span_of("No change", "No change")] = :second
  split.sides.get_or_insert(2, Map())[span_of("Tickets", "Tickets")] = :both

  // Nothing happens while a passage is unsorted.
  before = copy study
  study.split(fares, split)
  expect study == before

  split.sides.get_or_insert(0, Map())[span_of("Dear", "Dear")] = :first
  paying = study.next_theme
  study.split(fares, split)
  expect study.answers.map(answer => answer.mentions(fares)) == [true, false, true, false]
  expect study.answers.map(answer => answer.mentions(paying)) == [false, true, true, false]
  expect study.answers.map(answer => answer.is_waiting(fares)) == [false, true, false, true]
  expect study.answers.map(answer => answer.is_waiting(paying)) == [true, false, false, true]
}

test "removing a theme leaves the others as they were" {
  var study = study_of([("Ann", "Late and dear")])
  (late, dear) = (invent(edit study, "Late"), invent(edit study, "Dear"))
  tag_words(edit study, 0, late, "Late")
  tag_words(edit study, 0, dear, "dear")
  study.remove_theme(late)
  expect study.themes.keys() == [dear]
  expect study.answers[0].tags.map(tag => tag.theme) == [dear]
}

test "a saved study reads back, unless a tag has been moved off its text or its theme" {
  var study = study_of([("Ann", "Late")])
  late = invent(edit study, "Late")
  tag_words(edit study, 0, late, "Late")
  saved = json.encode(study)
  expect json.try_decode<Study>(saved) == study
  expect json.try_decode<Study>(saved.replace(`"end":4`, `"end":5`)) is none
  expect json.try_decode<Study>(saved.replace(`"theme":0`, `"theme":1`)) is none
}

test "a saved study is refused if a theme dates from an answer that hasn't been reached" {
  var study = study_of([("Ann", "Late"), ("Bo", "Slow")])
  _ = invent(edit study, "Late")
  (turn, is_sound) = each((1, true), (2, false), (-1, false))
  saved = json.encode(study).replace(`"turn":1`, "\"turn\":{turn}")
  expect (json.try_decode<Study>(saved) is not none) == is_sound
}

test "a stored study whose order of reading is wrong can still be read back after a removal" {
  var study = study_of([("Ann", "Late"), ("Bo", "Slow"), ("Cy", "Dear"), ("Di", "Fine")])
  study.finish(0)
  _ = invent(edit study, "Slow")
  var edited = json.decode<Study>(json.encode(study).replace(`"turn":1`, "\"turn\":{each(-1, 9)}"))
  edited.remove_answer(0)
  expect edited.answers.size == 3 and json.try_decode<Study>(json.encode(edited)) == edited
}
