// Finds the answers that say the same as another, and the matching words in them.
import unicode
import ./answer { Answer, Span, ThemeId }

// Whether they're to the same question, and the same apart from capitals and surrounding spaces.
pub spec fn is_repeat(one: Answer, other: Answer) -> Bool {
  one.question == other.question
    and unicode.equals_no_case(unicode.trim(one.text), unicode.trim(other.text))
}

// Two answers have the same key exactly when one repeats the other.
fn key_of(answer: Answer) -> (Text, Text) {
  (answer.question, unicode.fold_simple(unicode.trim(answer.text)))
}

// Where each character starts, and where the last one ends, leaving out the surrounding spaces.
fn edges(text: Str) -> List<Int> {
  words = unicode.trim(text)
  start = text.find_bytes(words) else panic("a text has its own words")
  var found = List<Int>()
  for (offset, _) in unicode.char_indices(words) { found.push(start + offset) }
  found.push(start + words.size)
  found
}

// Where a passage of one text is in another that repeats it. This counts characters, since a
// capital can be longer or shorter than its small letter. A passage that's nothing but surrounding
// space has no match, so its theme goes on the whole text.
pub fn matching_span(span: Span, from: Str, to: Str) -> Span {
  claim to.is_empty() or result.fits(to)

  (own, other) = (edges(from), edges(to))
  first = own.count(edge => edge < span.start)
  last = own.count(edge => edge <= span.end) - 1
  if other.get(first) is some(start) and other.get(last) is some(end) {
    matching = Span { start, end }
    if matching.fits(to) { return matching }
  }

  Span { start: 0, end: to.size }
}

// The position of the answer that was read first, of each set of repeats.
fn first_read(answers: [Answer]) -> Map<(Text, Text), Int> {
  var firsts = Map<(Text, Text), Int>()
  for at, answer in answers {
    turn = answer.turn else continue
    key = key_of(answer)
    if firsts.get(key) is some(other) and answers[other].turn is some(earlier) and earlier <= turn {
      continue
    }

    firsts[key] = at
  }

  firsts
}

// Whether this answer has been read, once the one at `finished` has.
pub spec fn is_done(answers: [Answer], finished: Int, at: Int) -> Bool {
  at == finished or answers.get(at)?.turn is not none
}

// Whether a Done on the answer at `finished` passes over this one.
pub spec fn is_passed_over(answers: [Answer], finished: Int, at: Int) -> Bool {
  is_first_reading = 0 <= finished < answers.size and answers[finished].turn is none
  is_first_reading
    and 0 <= at < answers.size
    and not is_done(answers, finished, at)
    and every next in 0..=at {
      is_done(answers, finished, next)
        or (answers[next].tags.is_empty() and any other in 0..answers.size {
          is_done(answers, finished, other) and is_repeat(answers[next], answers[other])
        })
    }
}

// Whether `source` was read first, of the answers that this one repeats.
pub spec fn is_source(answers: [Answer], finished: Int, at: Int, source: Int) -> Bool {
  0 <= at < answers.size
    and 0 <= source < answers.size
    and is_done(answers, finished, source)
    and is_repeat(answers[at], answers[source])
    and every other in answers {
      if other.turn is some(turn) and is_repeat(answers[at], other) {
        answers[source].turn is some(first) and first <= turn
      }
    }
}

// The positions that a Done on this answer passes over, each with that of the answer it follows.
pub fn repeats_after(answers: [Answer], finished: Int) -> Map<Int, Int> {
  claim every at: Int { result.has(at) == is_passed_over(answers, finished, at) }
  claim every at, source in result { is_source(answers, finished, at, source) }

  var sources = Map<Int, Int>()
  in_hand = answers.get(finished) else return sources
  if in_hand.is_read() { return sources }
  var firsts = first_read(answers)
  if not firsts.has(key_of(in_hand)) { firsts[key_of(in_hand)] = finished }
  for at, answer in answers {
    if at == finished or answer.is_read() { continue }
    if not answer.tags.is_empty() { break }
    sources[at] = firsts.get(key_of(answer)) else break
  }

  sources
}

// Whether this is another answer in the theme's queue, which repeats the one that's shown.
pub spec fn is_queued_repeat(answers: [Answer], shown: Int, theme: ThemeId, at: Int) -> Bool {
  0 <= shown < answers.size
    and 0 <= at < answers.size
    and at != shown
    and answers[at].is_waiting(theme)
    and is_repeat(answers[at], answers[shown])
}

pub fn queued_repeats(answers: [Answer], shown: Int, theme: ThemeId) -> List<Int> {
  claim every at: Int { result.has(at) == is_queued_repeat(answers, shown, theme, at) }
  claim every place in 1..result.size { result[place - 1] < result[place] }

  var found = List<Int>()
  key = key_of(answers.get(shown) else return found)
  for at, answer in answers {
    if at != shown and answer.is_waiting(theme) and key_of(answer) == key { found.push(at) }
  }

  found
}
