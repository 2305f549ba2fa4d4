// Cuts an answer into the words and sentences that a passage is chosen from.
import unicode
import ./answer { Span }

// A `sign` is one character of a script that has no spaces between its words.
pub type Kind = word | sign | space | punctuation

pub data Token { span: Span, kind: Kind }

// The shortest span that holds both.
pub fn joined(first: Span, second: Span) -> Span {
  Span { start: min(first.start, second.start), end: max(first.end, second.end) }
}

// Every byte of the text is in exactly one token, and no token splits an accent or an emoji.
pub fn tokens(text: Str) -> List<Token> {
  var found = List<Token>(), start = 0
  for grapheme in unicode.graphemes(text) {
    end = start + grapheme.size
    is_inside_word = found.last()?.kind == :word and kind_of(text[end..]) == :word
    kind = if is_inside_word and grapheme is "'" | "’" { Kind.word } else { kind_of(grapheme) }
    if kind is :word | :space and edit found.last() is some(last) and last.kind == kind {
      last.span.end = end
    } else {
      found.push(Token { span: Span { start, end }, kind })
    }

    start = end
  }

  found
}

// The kind of the text's first character.
fn kind_of(text: Str) -> Kind {
  var rest = text
  first = rest.next_char() else return :space
  match first {
    'a'..='z' | 'A'..='Z' | '0'..='9' => :word
    '\t'..='\r' | ' ' | '\u{a0}' | '\u{2000}'..='\u{200b}' | '\u{202f}' | '\u{3000}' => :space
    _ if not unicode.is_word_char(first) => :punctuation

    // These are Thai and Lao, the Japanese kana, and Chinese characters.
    '\u{e00}'..='\u{eff}' | '\u{3040}'..='\u{30ff}' | '\u{3400}'..='\u{9fff}' => :sign
    else => :word
  }
}

// The sentences of the text, without the spaces between them. A line break also ends one.
pub fn sentences(text: Str) -> List<Span> {
  var found = List<Span>(), has_stopped = false, is_open = false
  for token in tokens(text) {
    part = token.span.text_in(text)
    if token.kind == :space {
      if has_stopped or part.has('\n') { is_open = false }
      continue
    }

    is_new = not is_open or (has_stopped and token.kind == :sign)
    if not is_new and edit found.last() is some(last) {
      last.end = token.span.end
    } else {
      found.push(token.span)
    }

    // A closing quotation mark or bracket may come between the stop and the space.
    is_stop = part is "." | "!" | "?" | "…" | "。" | "！" | "？"
    has_stopped = is_stop or (has_stopped and not is_new and token.kind == :punctuation)
    is_open = true
  }

  found
}

// The whole text, apart from any spaces around it.
pub fn whole(text: Str) -> Span {
  all = sentences(text)
  [first, ..] = all else return Span { start: 0, end: text.size }
  joined(first, all[all.size - 1])
}

// What the keys can do to a selection.
pub type Move =
  | next_sentence
  | previous_sentence
  | start_earlier
  | start_later
  | end_earlier
  | end_later

// A move that would leave the text, or leave nothing selected, keeps the selection as it is.
pub fn moved(text: Str, selection: Span?, move: Move) -> Span? {
  all = sentences(text)
  span = selection else return if move == :previous_sentence { all.last() } else { all.first() }
  words = tokens(text).filter(token => token.kind != :space).map(token => token.span)
  starts = words.map(word => Span { ..span, start: word.start }).filter(it => it.fits(text))
  ends = words.map(word => Span { ..span, end: word.end }).filter(it => it.fits(text))
  found = match move {
    :next_sentence => all.first_where(it => it.start > span.start)
    :previous_sentence => all.last_where(it => it.start < span.start)
    :start_earlier => starts.last_where(it => it.start < span.start)
    :start_later => starts.first_where(it => it.start > span.start)
    :end_earlier => ends.last_where(it => it.end < span.end)
    :end_later => ends.first_where(it => it.end > span.end)
  }

  found else span
}
