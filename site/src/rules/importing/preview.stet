// What she's told of an import before it's added: who it would move, and who it may miscount.
import ../answer { Answer, Respondent }
import ../groups { Value, not_given }
import ../study { Batch, Entry, Study }
import ../tally { everyone }

// How many entries repeat an answer's words, and may be from people who are already counted.
pub fn count_lookalikes(entries: [Entry], answers: [Answer]) -> Int {
  // It takes an id on both sides to tell that the same words came from different people.
  claim result == entries.count(entry => answers.any(it => {
    it.text == entry.text and not (it.respondent is :named(_) and entry.respondent is :named(_))
  }))

  known = Set.of(answers.map(answer => answer.text))
  without_id = Set.of(answers.filter(it => it.respondent is :numbered(_)).map(it => it.text))
  prove every text: Text { known.has(text) == answers.any(it => it.text == text) }
  prove every text: Text {
    without_id.has(text) == answers.any(it => it.text == text and it.respondent is :numbered(_))
  }

  entries.count(entry => match entry.respondent {
    :numbered(_) => known.has(entry.text)
    :named(_) => without_id.has(entry.text)
  })
}

// Whether this entry has the same author and question as another, among them or in the study.
spec fn comes_again(entry: Entry, entries: [Entry], answers: [Answer]) -> Bool {
  entries.count(it => it.respondent == entry.respondent and it.question == entry.question) > 1
    or answers.any(it => it.respondent == entry.respondent and it.question == entry.question)
}

// The ids that would answer a question more than once, and so may each be several people.
pub fn repeated_ids(entries: [Entry], answers: [Answer]) -> Set<Respondent> {
  claim every person: Respondent {
    result.has(person)
      == (person is :named(_) and any entry in entries {
        entry.respondent == person and comes_again(entry, entries, answers)
      })
  }

  known = Set.of(answers.map(it => (it.respondent, it.question)))
  var times = Map<(Respondent, Text), Int>()
  for at, entry in entries {
    invariant every asked: (Respondent, Text) {
      (times.get(asked) else 0)
        == entries[..at].count(it => it.respondent == asked.0 and it.question == asked.1)
    }

    times.get_or_insert((entry.respondent, entry.question), 0) += 1
  }

  var ids = Set<Respondent>()
  for at, it in entries {
    invariant every person: Respondent {
      ids.has(person)
        == (person is :named(_) and any entry in entries[..at] {
          entry.respondent == person and comes_again(entry, entries, answers)
        })
    }

    asked = (it.respondent, it.question)
    if it.respondent is :named(_) and (times[asked] > 1 or known.has(asked)) {
      ids.add(it.respondent)
    }
  }

  ids
}

// The cells that will count: those that aren't blank, of people who will have an answer.
fn cells_taken(batch: Batch, study: Study) -> List<Value> {
  people = everyone(study.answers).union(Set.of(batch.entries.map(entry => entry.respondent)))
  batch.values.filter(value => not value.text.is_empty() and people.has(value.respondent))
}

// The people whom this import would put in another group.
pub fn people_moved(batch: Batch, study: Study) -> Set<Respondent> {
  var last = Map<(Respondent, Text), Text>()
  for it in cells_taken(batch, study) { last[(it.respondent, it.column)] = it.text }

  var people = Set<Respondent>()
  for (person, column), text in last {
    if text != study.value_of(person, column) { people.add(person) }
  }

  people
}

// The people who'd have been given two values in one column, counting the one that's stored. They
// come in the order of their first such cell.
pub fn people_with_two_values(batch: Batch, study: Study) -> Set<Respondent> {
  cells = cells_taken(batch, study)
  var given = Map<(Respondent, Text), Set<Text>>()
  for it in cells {
    edit texts = given.get_or_insert((it.respondent, it.column), Set())
    texts.add(it.text)
    stored = study.value_of(it.respondent, it.column)
    if stored != not_given { texts.add(stored) }
  }

  Set.of(cells.filter(it => given[(it.respondent, it.column)].size > 1).map(it => it.respondent))
}
