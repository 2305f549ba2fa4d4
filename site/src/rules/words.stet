// Reduces a text to the words that say what it's about. The endings and the common words are
// English ones, so other languages are matched by whole words.
import text_search
import ./passages { tokens }

const common_words = Set.of(
  """
    a about after again all also always am an and any are as at be because been before being but by
    can can't could did didn't do does doesn't don't even every for from get got had has have he her
    here him his how i i'd i'm i've if in into is isn't it its just like me more most much my never
    no not now of off on one only or our out over really said she should so some still than that the
    their them then there they this those to too up us very was we were what when where which while
    who why will with won't would you your anyone anything nobody nothing someone something
    """.words()
    .list()
    .map(word => word.text())
)

// The form in which a word is compared, or none if it's too common to mean anything.
pub fn stem_of(word: Str) -> Text? {
  plain = text_search.fold(word).replace("’", "'")
  bare = plain.trim_suffix("'s")
  if bare.is_empty() or common_words.has(bare) { return none }
  without_spelling(without_ending(singular(bare)))
}

fn singular(word: Str) -> Text {
  if word.size <= 3 or word.ends_with("ss") or word.ends_with("us") { return word }
  if word.size > 4 and word.strip_suffix("ies") is some(start) { return "{start}y" }
  if word.ends_with("sses") or word.ends_with("xes") or word is "buses" | "gases" {
    return word.trim_suffix("es")
  }

  word.trim_suffix("s")
}

fn without_ending(word: Str) -> Text {
  if word.size <= 5 and word.ends_with("eed") { return word }
  if word.size > 4 and word.strip_suffix("ied") is some(start) { return "{start}y" }
  if word.size > 4 and word.strip_suffix("ly") is some(start) { return start }
  for ending in ["ing", "ed"] {
    start = word.strip_suffix(ending) else continue
    verb = respelled(start)
    if verb.size >= 3 { return verb }
  }

  word
}

// Gives a short verb back the spelling that its ending changed, which tells "hope" from "hop".
fn respelled(start: Str) -> Text {
  if start.size < 2 or "wxy".has(start[start.size - 1]) { return start }
  (before, last) = (start[start.size - 2], start[start.size - 1])
  match start.bytes.map(letter => "aeiou".has(letter)) {
    [true, false] | [false, true, false] => "{start}e"
    [false, true, false, false] if last == before and not "flsz".has(last) => start.first_bytes(3)
    else => start
  }
}

// An ending drops the e of "price" and doubles the l of "cancel", so neither letter is compared.
fn without_spelling(word: Str) -> Text {
  if word.size <= 4 { return word }
  last = word[word.size - 1]
  is_doubled = last is 'a'..='z' and last == word[word.size - 2]
  if last == 'e' or is_doubled { word.first_bytes(word.size - 1) } else { word }
}

pub fn stems(text: Str) -> Set<Text> {
  words = tokens(text).filter(token => token.kind is :word | :sign)
  Set.of(words.filter_map(word => stem_of(word.span.text_in(text))))
}

// The stems of each answer, and how many answers use each stem.
pub type WordIndex { pub readonly by_answer: List<Set<Text>>, pub readonly uses: Map<Text, Int> }

pub fn WordIndex.new(texts: [Text]) -> WordIndex {
  by_answer = texts.map(text => stems(text))
  var uses = Map<Text, Int>()
  for found in by_answer {
    for stem in found { uses.increment(stem) }
  }

  WordIndex { by_answer, uses }
}
