// What an import would add and change, with any warnings.
import ../rules/importing/preview { count_lookalikes, people_with_two_values, repeated_ids }
import ../rules/study { Batch, Entry }
import ../session

const preview_size = 3

pub view AnswersPreview(entries: [Entry], left_out: Int) {
  live people = Set.of(entries.map(entry => entry.respondent)).size
  live lookalikes = count_lookalikes(entries, session.study.answers)
  live repeated = repeated_ids(entries, session.study.answers).keys()

  if not entries.is_empty() {
    <div class="preview">
      <strong>
        "{entries.size.with_noun("answer", "answers")} from {@people.with_noun("respondent", "respondents")}"
      </strong>
      for at, entry in entries[..min(entries.size, preview_size)] key at {
        <p><span class="muted">"{entry.respondent.label()} "</span>{entry.text}</p>
      }
    </div>
  }
  if left_out > 0 {
    <p class="alert">
      "Leaving out {left_out.with_noun("answer", "answers")} that the study already has."
    </p>
  }
  if @lookalikes > 0 {
    <p class="alert warning">
      "The study already has the words of {@lookalikes.with_commas()} of these. With no ids to match them by, they'll count as new people."
    </p>
  }
  if @repeated.first() is some(first) {
    <p class="alert warning">
      "{@repeated.size.with_noun("id has", "ids have")} more than one answer to the same question. The first is “{first.label()}”. Each id counts as one person."
    </p>
  }
}

pub view ValuesPreview(batch: Batch, moved: Int) {
  live clashing = people_with_two_values(batch, session.study).keys()

  <p class="alert">
    "{moved.with_noun("person gains or changes", "people gain or change")} a value."
  </p>
  if @clashing.first() is some(first) {
    <p class="alert warning">
      "{@clashing.size.with_noun("person has", "people have")} been given two different values in a column. The first is “{first.label()}”. The last value stands."
    </p>
  }
}
