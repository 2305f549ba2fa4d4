// Puts an import together, from what she has given and what the study already has.
import ../answer { Answer }
import ../study { Batch, Entry, Study, entry_of }
import ./choices { Columns, choices_in }
import ./entries { entries_from_lines, entries_from_sheet, values_from_sheet }
import ./sheet { Sheet }

// What an import would bring, and how many of its answers the study already has.
pub data Intake { batch: Batch, left_out: Int = 0 }

// Each line is from a new person, so none is left out.
pub fn intake_of_lines(text: Str, study: Study) -> Intake {
  Intake { batch: Batch { entries: entries_from_lines(text, next_number(study.answers)) } }
}

pub fn intake_of_sheet(sheet: Sheet, columns: Columns, study: Study) -> Intake {
  first_number = next_number(study.answers)
  found = entries_from_sheet(sheet, columns, first_number)
  batch = Batch {
    entries: only_new(found, study.answers),
    values: values_from_sheet(sheet, columns, first_number),
    choices: choices_in(sheet, columns),
  }

  Intake { left_out: found.size - batch.entries.size, batch }
}

// The number for the next person who comes without an id.
fn next_number(answers: [Answer]) -> Int {
  // So a newcomer is never taken for someone who's already in the study.
  claim every answer in answers {
    if answer.respondent is :numbered(number) { number < result }
  }

  numbers = answers.map(answer => if answer.respondent is :numbered(number) { number } else { 0 })
  (numbers.max() else 0) + 1
}

// How many times the study has these words from this person for this question.
spec fn times_held(entry: Entry, answers: [Answer]) -> Int {
  answers.count(it => {
    it.respondent == entry.respondent and it.question == entry.question and it.text == entry.text
  })
}

// The entries that have already come as many times as the study has them.
spec fn beyond_those_held(entries: [Entry], answers: [Answer]) -> [Entry] {
  last = entries.last() else return []
  earlier = entries[..entries.size - 1]
  is_new = earlier.count(it => it == last) >= times_held(last, answers)
  beyond_those_held(earlier, answers) + if is_new { [last] } else { [] }
}

// Leaves out what the study already has, so that a later export of one survey adds just its new
// rows.
pub fn only_new(entries: [Entry], answers: [Answer]) -> List<Entry> {
  // No answer is lost or doubled: the study ends up with each as many times as the file has it,
  // unless it had more already.
  claim every entry: Entry {
    held = times_held(entry, answers)
    held + result.count(it => it == entry) == max(held, entries.count(it => it == entry))
  }

  // It's the earliest that are left out, and the rest keep their order.
  claim result == beyond_those_held(entries, answers)

  var unmatched = tallied(answers.map(entry_of))
  var added = List<Entry>()
  for at, next in entries {
    invariant added == beyond_those_held(entries[..at], answers)
    invariant every entry: Entry {
      surplus = entries[..at].count(it => it == entry) - times_held(entry, answers)
      (unmatched.get(entry) else 0) == max(0, -surplus)
        and added.count(it => it == entry) == max(0, surplus)
    }

    if (unmatched.get(next) else 0) > 0 { unmatched[next] -= 1 } else { added.push(next) }
  }

  added
}

fn tallied(entries: [Entry]) -> Map<Entry, Int> {
  claim every entry: Entry {
    (result.get(entry) else 0) == entries.count(it => it == entry)
  }

  var times = Map<Entry, Int>()
  for at, next in entries {
    invariant every entry: Entry {
      (times.get(entry) else 0) == entries[..at].count(it => it == entry)
    }

    times.get_or_insert(next, 0) += 1
  }

  times
}
