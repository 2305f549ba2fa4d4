// Orders the answers that were read before a theme existed, likeliest first.
import ./answer { Answer, Span, ThemeId }
import ./passages { sentences, tokens, whole }
import ./study { Study }
import ./words { WordIndex, stem_of, stems }

// A word of the theme's name counts for as much as one in this many tagged passages.
const name_votes = 2

// Weights are whole numbers, so they're scaled up before they're divided.
const full_weight = 100_000

// The stems that point to a theme, and how strongly each does.
pub data Clues { weights: Map<Text, Int> = Map() }

pub data Candidate { key at: Int, score: Int }

// A word weighs more the more often the theme uses it, and less the more answers do. So "bus" says
// little in a survey about buses.
pub fn clues_for(study: Study, id: ThemeId, index: WordIndex) -> Clues {
  theme = study.themes.get(id) else return Clues {}
  var sources = List.filled(name_votes, theme.wording.name[..])
  sources.push(theme.wording.note)
  for answer in study.answers {
    for tag in answer.tags {
      if tag.theme == id { sources.push(tag.span.text_in(answer.text)) }
    }
  }

  var weights = Map<Text, Int>()
  for source in sources {
    for stem in stems(source) {
      uses = index.uses.get(stem) else continue
      weights.get_or_insert(stem, 0) += full_weight.ceil_div(uses)
    }
  }

  Clues { weights }
}

pub fn Clues.score(self, found: Set<Text>) -> Int {
  found.keys().sum(stem => @weights.get(stem) else 0)
}

pub fn Clues.has(self, word: Str) -> Bool { stem_of(word) is some(stem) and @weights.has(stem) }

// The text's words that point to the theme, as they're written there.
pub fn Clues.shared_words(self, text: Str) -> List<Text> {
  words: List<Text> = tokens(text).map(token => token.span.text_in(text))
  Set.of(words.filter(word => @has(word))).keys()
}

// The passage to offer for a yes: the sentence that shares most with the theme, or the whole answer
// if none shares anything.
pub fn Clues.likeliest_passage(self, text: Str) -> Span {
  scored = sentences(text).map(span => (span, @score(stems(span.text_in(text)))))
  scored.filter(it => it.1 > 0).max_by(it => it.1)?.0 else whole(text)
}

pub fn queue(answers: [Answer], theme: ThemeId, clues: Clues, index: WordIndex) -> List<Candidate> {
  require index.by_answer.size == answers.size

  // However unlikely it looks, every waiting answer is in the queue, and nothing else is.
  claim every at, answer in answers {
    answer.is_waiting(theme) == any candidate in result { candidate.at == at }
  }

  claim result.size == answers.count(answer => answer.is_waiting(theme))

  // Each has its own answer's score, and the highest comes first.
  claim every candidate in result {
    candidate.score == clues.score(index.by_answer[candidate.at])
  }

  claim every place in 1..result.size { result[place - 1].score >= result[place].score }

  scores = index.by_answer.map(found => clues.score(found))
  var candidates = List<Candidate>()
  for at, answer in answers {
    if answer.is_waiting(theme) { candidates.push(Candidate { at, score: scores[at] }) }
  }

  candidates.sort_by(candidate => -candidate.score)
  candidates
}
