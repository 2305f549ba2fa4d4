// A project file, which holds a whole study.
import json
import ./study { Study }
import ./tally { everyone }

pub fn write_project(study: Study) -> Text {
  claim json.try_decode<Study>(result) == study

  json.encode(study)
}

// Decoding refuses a file that breaks a claim of Study or Answer. This also refuses one whose
// numbers the page couldn't count on from, or that has a value for someone with no answer.
pub fn read_project(text: Str) -> Study? {
  claim if result is some(opened) { json.try_decode<Study>(text) == opened }

  study = try json.try_decode<Study>(text)
  if study.answers.is_empty() or not has_each_turn(study) or not has_sound_ids(study) {
    return none
  }

  if has_stray_value(study) { none } else { study }
}

fn has_stray_value(study: Study) -> Bool {
  people = everyone(study.answers)
  study.columns.any((_, column) => column.any((person, _) => not people.has(person)))
}

// Whether the answers that have been read are numbered from 1, with no gap or repeat.
fn has_each_turn(study: Study) -> Bool {
  turns = study.answers.filter_map(answer => answer.turn).sorted()
  every at, turn in turns { turn == at + 1 }
}

// Ids are handed out by counting, so a real one is never negative or beyond any list's size.
fn has_sound_ids(study: Study) -> Bool {
  Size.of(Int(study.next_theme)) is not none and study.answers.all(answer => {
    answer.respondent is not :numbered(number) or Size.of(number) is not none
  })
}
