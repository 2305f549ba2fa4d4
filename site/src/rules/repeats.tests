import ./fixtures { invent, span_of, study_of, tag_words }
import ./study { Entry }

fn study_saying(texts: [Str]) -> Study { study_of(texts.map(text => (text, text))) }

fn turns(study: Study) -> List<Int> { study.answers.map(answer => answer.turn else 0) }

fn quoted(answer: Answer) -> List<Text> { answer.tags.map(tag => tag.span.text_in(answer.text)) }

test "only capitals and surrounding spaces are ignored in finding a repeat" {
  (first, second, is_same) = each(
    ("N/A", "\u{a0} n/a\n", true),
    ("ÉCOLE", "école", true),
    ("ΟΔΟΣ", "οδος", true),
    ("N/A", "N/A.", false),
    ("Too dear", "Too  dear", false),
    ("école", "ecole", false),
    ("Maße", "Masse", false),
  )
  var study = study_saying([first, second])
  study.finish_with_repeats(0)
  expect study.answers[1].is_read() == is_same
}

test "the same words to another question aren't a repeat" {
  var study = Study()
  study.add_answers(["Like", "Change"].map(question => Entry {
    respondent: :named("A"),
    question,
    text: "Nothing",
  }))

  study.finish_with_repeats(0)
  expect turns(study) == [1, 0]
}

test "passing over starts at the first unread answer, goes past any that's read, and stops at a tag" {
  var study = study_saying(["a", "b", "a", "a", "b", "a", "a"])
  theme = invent(edit study, "Letters")
  tag_words(edit study, 5, theme, "a")
  study.finish(1)
  study.finish_with_repeats(3)
  expect turns(study) == [3, 1, 4, 2, 5, 0, 0]
}

test "a repeat follows the answer that was read first, and waits where that one waits" {
  var study = study_saying(["Late, dear", "LATE, DEAR", "Fine", "late, Dear"])
  (delays, drivers) = (invent(edit study, "Delays"), invent(edit study, "Drivers"))
  tag_words(edit study, 1, delays, "LATE")
  study.finish(1)
  fares = invent(edit study, "Fares")
  tag_words(edit study, 0, fares, "dear")
  study.finish(0)
  before = copy study
  study.finish_with_repeats(2)
  repeat = study.answers[3]
  expect quoted(repeat) == ["late"] and repeat.mentions(delays)
  expect repeat.is_considered(drivers) and repeat.is_waiting(fares)
  expect study.answers[..2] == before.answers[..2]
}

// The Kelvin sign and the capital sharp s are longer than their small letters.
const spellings = [["k", "\u{212a}"], ["ß", "ẞ"], ["é", "É"], ["🚌", "🚌"], ["a b", "A B"]]
const paddings = ["", " ", "\u{3000}\n", "\u{feff}"]

type Piece = Int where 0 <= it < 5
type Padding = Int where 0 <= it < 4

fn spelled(pieces: [(Piece, Bool)], is_swapped: Bool) -> Text {
  pieces
    .map(((piece, is_capital)) => spellings[piece][if is_capital == is_swapped { 0 } else { 1 }])
    .join("")
}

test "a passage's match is the same words, however they're written and padded" (
  before: List<(Piece, Bool)>,
  first: (Piece, Bool),
  rest: List<(Piece, Bool)>,
  after: List<(Piece, Bool)>,
  padded: [Padding; 4],
) {
  var texts = List<Text>(), spans = List<Span>()
  for side in 0..2 {
    start = "{paddings[padded[side]]}{spelled(before, side == 1)}"
    through = "{start}{spelled([first] + rest, side == 1)}"
    texts.push("{through}{spelled(after, side == 1)}{paddings[padded[2 + side]]}")
    spans.push(Span { start: start.size, end: through.size })
  }

  expect matching_span(spans[0], texts[0], texts[1]) == spans[1]
}

test "a passage that runs into the surrounding space still has a match" {
  from = "\u{feff}Late again\u{2028}"
  (passage, expected) = each(
    ("\u{feff}Late", "late"),
    ("again\u{2028}", "AGAIN"),
    ("\u{feff}", "late AGAIN"),
    ("\u{2028}", "late AGAIN"),
  )
  expect matching_span(span_of(from, passage), from, "late AGAIN").text_in("late AGAIN") == expected
}

test "blank answers, which only an edited project file has, repeat each other" {
  var study = study_saying([" ", "\n\n", ""])
  theme = invent(edit study, "Blank")
  tag_words(edit study, 0, theme, " ")
  study.finish_with_repeats(0)
  expect turns(study) == [1, 2, 3] and quoted(study.answers[1]) == ["\n\n"]
}
