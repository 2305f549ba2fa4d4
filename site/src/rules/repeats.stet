// Finds the answers that say the same as another, and the matching words in them.
import unicode
import ./answer { Answer, Span, Tag, ThemeId, is_coded_like }
import ./study { Study }

// Whether they're to the same question, and the same apart from capitals and surrounding spaces.
pub spec fn is_repeat(one: Answer, other: Answer) -> Bool {
  opaque

  one.question == other.question
    and unicode.equals_no_case(unicode.trim(one.text), unicode.trim(other.text))
}

type Key = (Text, Text)

// Two answers have the same key exactly when one repeats the other.
fn keys_of(answers: [Answer]) -> List<Key> {
  claim result.size == answers.size
  claim every at, one in answers {
    every next, other in answers { (result[at] == result[next]) == is_repeat(one, other) }
  }

  answers.map(answer => (answer.question, unicode.fold_simple(unicode.trim(answer.text))))
}

// Where each character starts, and where the last one ends, leaving out the surrounding spaces.
fn edges(text: Str) -> List<Int> {
  words = unicode.trim(text)
  start = text.find_bytes(words) else panic("a text has its own words")
  var found = List<Int>()
  for (offset, _) in unicode.char_indices(words) { found.push(start + offset) }
  found.push(start + words.size)
  found
}

// Where a passage of one text is in another that repeats it. This counts characters, since a
// capital can be longer or shorter than its small letter. A passage that's nothing but surrounding
// space has no match, so its theme goes on the whole text.
pub fn matching_span(span: Span, from: Str, to: Str) -> Span {
  claim to.is_empty() or result.fits(to)

  (own, other) = (edges(from), edges(to))
  first = own.count(edge => edge < span.start)
  last = own.count(edge => edge <= span.end) - 1
  if other.get(first) is some(start) and other.get(last) is some(end) {
    matching = Span { start, end }
    if matching.fits(to) { return matching }
  }

  Span { start: 0, end: to.size }
}

// Whether this tag, in the text `to`, is the original's theme on the matching words.
pub spec fn is_match(tag: Tag, to: Str, original: Tag, from: Str) -> Bool {
  original.span.fits(from)
    and tag.span.fits(to)
    and tag.theme == original.theme
    and tag.span == matching_span(original.span, from, to)
}

// The position of the answer that was read first, of each set of repeats.
fn first_read(answers: [Answer], keys: [Key]) -> Map<Key, Int> {
  proved require keys.size == answers.size
  claim every key, at in result {
    0 <= at < answers.size and answers[at].is_read() and keys[at] == key
  }

  claim every next, answer in answers {
    if answer.turn is some(turn) {
      result.get(keys[next]) is some(at) and answers[at].turn is some(first) and first <= turn
    }
  }

  var firsts = Map<Key, Int>()
  for at, answer in answers {
    turn = answer.turn else continue
    key = keys[at]
    if firsts.get(key) is some(other) and answers[other].turn is some(earlier) and earlier <= turn {
      continue
    }

    firsts[key] = at
  }

  firsts
}

// Whether this answer has been read, once the one at `finished` has.
pub spec fn is_done(answers: [Answer], finished: Int, at: Int) -> Bool {
  at == finished or answers.get(at)?.turn is not none
}

// Whether this answer has no tag, and repeats one that's been read.
spec fn is_known(answers: [Answer], finished: Int, at: Int) -> Bool {
  0 <= at < answers.size and answers[at].tags.is_empty() and any other in 0..answers.size {
    is_done(answers, finished, other) and is_repeat(answers[at], answers[other])
  }
}

// Whether a Done on the answer at `finished` passes over this one.
pub spec fn is_passed_over(answers: [Answer], finished: Int, at: Int) -> Bool {
  is_first_reading = 0 <= finished < answers.size and answers[finished].turn is none
  is_first_reading
    and 0 <= at < answers.size
    and not is_done(answers, finished, at)
    and every next in 0..=at {
      is_done(answers, finished, next) or is_known(answers, finished, next)
    }
}

// Whether `source` was read first, of the answers that this one repeats.
pub spec fn is_source(answers: [Answer], finished: Int, at: Int, source: Int) -> Bool {
  0 <= at < answers.size
    and 0 <= source < answers.size
    and is_done(answers, finished, source)
    and is_repeat(answers[at], answers[source])
    and every other in answers {
      if other.turn is some(turn) and is_repeat(answers[at], other) {
        answers[source].turn is some(first) and first <= turn
      }
    }
}

// The positions that a Done on this answer passes over, each with that of the answer it follows.
pub fn repeats_after(answers: [Answer], finished: Int) -> Map<Int, Int> {
  claim every at: Int { result.has(at) == is_passed_over(answers, finished, at) }
  claim every at, source in result { is_source(answers, finished, at, source) }

  var sources = Map<Int, Int>()
  in_hand = answers.get(finished) else return sources
  if in_hand.is_read() { return sources }
  keys = keys_of(answers)
  var firsts = first_read(answers, keys)
  if not firsts.has(keys[finished]) { firsts[keys[finished]] = finished }
  prove every other in 0..answers.size {
    if is_done(answers, finished, other) { firsts.has(keys[other]) }
  }

  prove every key, other in firsts {
    0 <= other < answers.size and is_done(answers, finished, other) and keys[other] == key
  }

  for at, answer in answers {
    invariant every next in 0..at {
      is_done(answers, finished, next) or is_known(answers, finished, next)
    }

    invariant every next: Int {
      sources.has(next) == (0 <= next < at and not is_done(answers, finished, next))
    }

    if at == finished or answer.is_read() { continue }
    prove is_known(answers, finished, at) == (answer.tags.is_empty() and firsts.has(keys[at]))
    if not answer.tags.is_empty() { break }
    source = firsts.get(keys[at]) else break
    prove is_source(answers, finished, at, source)
    sources[at] = source
  }

  sources
}

// Whether an answer that was passed over is read in its turn, and coded like the one that it
// follows.
pub spec fn has_followed(after: [Answer], before: [Answer], finished: Int, at: Int) -> Bool {
  opaque

  passed_before = range_list(0, at).count(it => is_passed_over(before, finished, it))
  after.get(at)?.turn is some(turn)
    and turn == before.count(it => it.is_read()) + 2 + passed_before
    and any source in 0..after.size { follows(after, before, finished, at, source) }
}

pub spec fn follows(
  after: [Answer],
  before: [Answer],
  finished: Int,
  at: Int,
  source: Int,
) -> Bool {
  opaque

  is_source(before, finished, at, source)
    and (after.get(at), after.get(source)) is (some(repeat), some(coded))
    and is_coded_like(repeat, coded)
}

// Whether the repeats before `end` have been coded and read, and no other answer has changed.
pub spec fn are_coded(after: Study, before: Study, sources: Map<Int, Int>, end: Int) -> Bool {
  after.answers.size == before.answers.size and every at, was in before.answers {
    now = after.answers[at]
    if at < end and sources.get(at) is some(source) {
      now.has_same_words(was)
        and before.answers.get(source) is some(coded)
        and is_coded_like(now, coded)
        and now.turn is some(turn)
        and turn == before.read_count() + 1 + range_list(0, at).count(it => sources.has(it))
    } else {
      identical(now, was)
    }
  }
}

// Whether this is another answer in the theme's queue, which repeats the one that's shown.
pub spec fn is_queued_repeat(answers: [Answer], shown: Int, theme: ThemeId, at: Int) -> Bool {
  0 <= shown < answers.size
    and 0 <= at < answers.size
    and at != shown
    and answers[at].is_waiting(theme)
    and is_repeat(answers[at], answers[shown])
}

pub fn queued_repeats(answers: [Answer], shown: Int, theme: ThemeId) -> List<Int> {
  claim every at: Int {
    result.has(at) == is_queued_repeat(answers, shown, theme, at)
  }

  claim every place in 1..result.size { result[place - 1] < result[place] }

  var found = List<Int>()
  keys = keys_of(answers)
  key = keys.get(shown) else return found
  for at, answer in answers {
    if at != shown and answer.is_waiting(theme) and keys[at] == key { found.push(at) }
  }

  found
}
