import ./fixtures { invent, tag_words }
import ./groups { Value }
import ./study { Entry }

// Its answers were read out of order, and one is still unread.
fn sound_study() -> Study {
  var study = Study("Buses")
  study.add_answers([7, 8, 9].map(number => Entry { respondent: :numbered(number), text: "Late" }))
  delays = invent(edit study, "Delays")
  tag_words(edit study, 2, delays, "Late")
  for at in [2, 0] { study.finish(at) }
  study
}

expect read_project(write_project(sound_study())) == sound_study()
expect read_project(write_project(Study("No answers"))) is none

test "a project file is refused if its order of reading or its ids couldn't have come from counting" {
  (sound, damaged) = each(
    (`"turn":2`, `"turn":1`),
    (`"turn":2`, `"turn":3`),
    (`"turn":2`, `"turn":-9223372036854775808`),
    (`"next_theme":1`, `"next_theme":9223372036854775807`),
    (`"numbered":8`, `"numbered":9223372036854775807`),
  )
  expect read_project(write_project(sound_study()).replace(sound, damaged)) is none
}

test "a project file keeps its columns in order, and is refused if a value's owner has no answer" {
  var study = sound_study()
  headers: List<Text> = ["Area", "2027", "1"]
  study.add_values(headers.map(column => Value { respondent: :numbered(8), column, text: "Town" }))
  text = write_project(study)
  expect read_project(text) == study and read_project(text)?.columns.keys() == headers
  expect read_project(text.replace(`8},"Town"`, `6},"Town"`)) is none
}
