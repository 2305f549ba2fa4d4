// One survey answer, with the passages that are tagged in it and the themes that it has been
// considered for.
import json { Json }
import ./repeats { is_match, matching_span }

pub type ThemeId = distinct Int

// People who came without an id are numbered. They're a case of their own so that a number can
// never collide with an id from a later file.
pub type Respondent = named(Text) | numbered(Int)

// A stretch of a text, in bytes.
pub data Span { start: Size, end: Size }

// A tag points into its answer and holds no words itself, so a quotation can't drift from them.
pub data Tag { theme: ThemeId, span: Span }

// Which half of a split theme a passage goes to.
pub type Side = first | second | both

pub type Answer {
  pub readonly respondent: Respondent,
  pub readonly question: Text,
  pub readonly text: Text,
  pub readonly tags: List<Tag> = [],

  // Its place in the order of reading, from 1. It's none until the answer has been read.
  pub readonly turn: Int? = none,

  // The themes that existed when it was read, and those that it has been ruled out of since.
  pub readonly checked: List<ThemeId> = [],
}
  claim every tag in @tags { tag.span.fits(@text) }

  // No passage has the same theme twice.
  // allow(slow-guard): an answer has only a few tags, since each is made by hand.
  claim every later in 0..@tags.size {
    every earlier in 0..later { @tags[earlier] != @tags[later] }
  }

  // Nothing is ruled out until it has been read.
  claim @turn is not none or @checked.is_empty()

pub Answer is Json

pub fn Respondent.label(self) -> Text {
  match self {
    :named(id) => id
    :numbered(number) => "#{number}"
  }
}

// Whether this is one or more whole characters of the text.
pub fn Span.fits(self, text: Str) -> Bool {
  claim result == (text.slice(@start, @end) is some(part) and not part.is_empty())

  @start < @end and text.is_boundary(@start) and text.is_boundary(@end)
}

pub fn Span.text_in(self, text: Str) -> Str { text[@start..@end] }

pub fn Span.covers(self, other: Span) -> Bool { @start <= other.start and other.end <= @end }

pub fn Span.overlaps(self, other: Span) -> Bool { @start < other.end and other.start < @end }

pub fn Answer.new(respondent: Respondent, text: Str, question: Str = "") -> Answer {
  Answer { respondent, question, text }
}

pub fn Answer.is_read(self) -> Bool { @turn is not none }

pub fn Answer.mentions(self, theme: ThemeId) -> Bool { @tags.any(tag => tag.theme == theme) }

pub fn Answer.is_considered(self, theme: ThemeId) -> Bool {
  @checked.has(theme) or @mentions(theme)
}

// Whether it belongs in the theme's look-back queue.
pub fn Answer.is_waiting(self, theme: ThemeId) -> Bool { @is_read() and not @is_considered(theme) }

// The code and its claims both call the four functions above, so this says what they have to mean.
pub proof fn states_mean_what_they_say(answer: Answer, theme: ThemeId) {
  spec is_yes = any tag in answer.tags { tag.theme == theme }
  spec is_checked = any id in answer.checked { id == theme }
  claim answer.is_read() == (answer.turn is not none)
  claim answer.mentions(theme) == is_yes
  claim answer.is_considered(theme) == (is_yes or is_checked)
  claim answer.is_waiting(theme) == (answer.turn is not none and not is_yes and not is_checked)
}

pub fn Answer.has_same_words(self, other: Answer) -> Bool {
  @respondent == other.respondent and @question == other.question and @text == other.text
}

// Only the first reading settles anything. A later visit may be a glance at one passage, so it
// mustn't answer for the themes that have appeared since.
pub fn Answer.finish(edit self, turn: Int, themes: [ThemeId]) {
  claim @is_read() and @has_same_words(old self) and @tags == old @tags
  claim if old @is_read() { identical(self, old self) } else { @checked == themes }

  if @is_read() { return }
  @turn = turn
  @checked = copy themes
}

// Counts it as read, with the tags and noes of an answer that it repeats. So it's still waiting for
// any theme that the other is.
pub fn Answer.code_like(edit self, source: Answer, turn: Int) {
  claim @has_same_words(old self) and @turn == turn
  claim if old @tags.is_empty() { is_coded_like(self, source) }

  // A repeat never drops out of a count, or completes one that its source leaves incomplete.
  claim if old @tags.is_empty() and not @text.is_empty() {
    every theme: ThemeId {
      @mentions(theme) == source.mentions(theme)
        and @is_considered(theme) == source.is_considered(theme)
    }
  }

  @turn = turn
  @checked = copy source.checked
  for tag in source.tags {
    @tag(Tag { theme: tag.theme, span: matching_span(tag.span, source.text, @text) })
  }
}

// Whether it has just the source's noes, and just its tags, on the matching words.
pub spec fn is_coded_like(answer: Answer, source: Answer) -> Bool {
  answer.checked == source.checked and every tag: Tag {
    answer.tags.has(tag) == any own in source.tags { is_match(tag, answer.text, own, source.text) }
  }
}

// Where a place in the order of reading moves to, once the answer at the place `gone` is removed.
// A stored study's numbering isn't checked, so `gone` may be any number.
pub fn closed_up(turn: Int, gone: Int?) -> Int {
  if gone is some(gap) and 1 <= gap < turn { turn - 1 } else { turn }
}

pub fn Answer.close_up(edit self, gone: Int?) {
  if @turn is some(turn) { @turn = closed_up(turn, gone) }
}

pub fn Answer.tag(edit self, tag: Tag) {
  claim identical(self, Answer { ..old self, tags: @tags })
  claim every other: Tag {
    @tags.has(other) == (old @tags.has(other) or (other == tag and tag.span.fits(@text)))
  }

  if tag.span.fits(@text) and not @tags.has(tag) { @tags.push(tag) }
}

// Taking a theme's last passage from an answer that's been read is a no, and isn't asked again.
pub fn Answer.untag(edit self, tag: Tag) {
  claim @has_same_words(old self)
  claim every other: Tag { @tags.has(other) == (old @tags.has(other) and other != tag) }

  if not @tags.has(tag) { return }
  @tags.retain(other => other != tag)
  @rule_out(tag.theme)
}

pub fn Answer.rule_out(edit self, theme: ThemeId) {
  claim identical(self, Answer { ..old self, checked: @checked })
  claim not @is_waiting(theme)
  claim every other: ThemeId {
    other == theme or @checked.has(other) == old @checked.has(other)
  }

  if @is_waiting(theme) { @checked.push(theme) }
}

// Forgets a no to the theme, and keeps its passages.
pub fn Answer.reopen(edit self, theme: ThemeId) {
  claim identical(self, Answer { ..old self, checked: @checked })
  claim every id: ThemeId { @checked.has(id) == (old @checked.has(id) and id != theme) }

  @checked.retain(id => id != theme)
}

// Forgets all that's known about a theme.
pub fn Answer.forget(edit self, theme: ThemeId) {
  claim @has_same_words(old self) and @turn == old @turn
  claim every tag: Tag {
    @tags.has(tag) == (old @tags.has(tag) and tag.theme != theme)
  }

  claim every id: ThemeId { @checked.has(id) == (old @checked.has(id) and id != theme) }

  @tags.retain(tag => tag.theme != theme)
  @checked.retain(id => id != theme)
}

// A yes to either theme is a yes to the merged one, but a no takes a no to both.
pub fn Answer.merge(edit self, from: ThemeId, into: ThemeId) {
  require from != into
  claim is_merge_of(self, old self, from, into)
  claim @turn == old @turn
  claim every id: ThemeId {
    @checked.has(id) == is_merged_check(id, old @checked, from, into)
  }

  // Every passage of either theme is kept, and no other appears.
  claim every tag: Tag {
    was_moved = tag.theme == into and old @tags.has(Tag { theme: from, span: tag.span })
    @tags.has(tag) == (was_moved or (tag.theme != from and old @tags.has(tag)))
  }

  tags = copy @tags
  for at, tag in tags {
    // Only the tags change here, so what was ruled out can still be read below.
    invariant identical(self, Answer { ..old self, tags: @tags })
    invariant every other: Tag {
      was_moved = other.theme == into and tags[..at].has(Tag { theme: from, span: other.span })
      @tags.has(other) == (was_moved or tags.has(other))
    }

    if tag.theme == from { @tag(Tag { theme: into, span: tag.span }) }
  }

  if not @checked.has(from) { @checked.retain(id => id != into) }
  @forget(from)
  prove every tag in tags {
    if tag.theme == from or tag.theme == into { @tags.has(Tag { theme: into, span: tag.span }) }
  }
}

// Whether a merge leaves an answer checked for this theme, given what it was checked for before.
pub spec fn is_merged_check(id: ThemeId, before: [ThemeId], from: ThemeId, into: ThemeId) -> Bool {
  before.has(id) and id != from and (id != into or before.has(from))
}

pub spec fn is_merge_of(after: Answer, before: Answer, from: ThemeId, into: ThemeId) -> Bool {
  is_yes = before.mentions(from) or before.mentions(into)
  was_considered = before.is_considered(from) and before.is_considered(into)
  after.has_same_words(before)
    and after.mentions(into) == is_yes
    and after.is_considered(into) == (is_yes or was_considered)
}

// Whether each of the theme's passages has been given a side.
pub fn Answer.is_sorted(self, theme: ThemeId, sides: Map<Span, Side>) -> Bool {
  @tags.all(tag => tag.theme != theme or sides.has(tag.span))
}

// Both halves mean something that the old theme didn't, so no earlier decision stands. An answer
// is considered for a half only if one of its passages is put there.
pub fn Answer.split(edit self, first: ThemeId, second: ThemeId, sides: Map<Span, Side>) {
  require @is_sorted(first, sides)
  claim @has_same_words(old self) and @turn == old @turn
  claim every id: ThemeId { @checked.has(id) == (old @checked.has(id) and id != first) }

  // No passage is lost.
  claim every tag in old @tags {
    @tags.has(tag) or @tags.has(Tag { theme: second, span: tag.span })
  }

  // No other theme gains a passage.
  claim every tag in @tags { old @tags.has(tag) or tag.theme == second }

  // Each passage goes to the half that she chose, or to both.
  claim if first != second and not old @mentions(second) {
    every tag: Tag {
      @tags.has(tag) == is_split_tag(tag, old @tags, first, second, sides.get(tag.span))
    }
  }

  passages = @tags.filter(tag => tag.theme == first)
  @forget(first)
  spec others = @tags
  for at, tag in passages {
    invariant every other: Tag {
      is_sorted = passages[..at].has(Tag { theme: first, span: other.span })
      chosen = sides.get(other.span)
      is_chosen = (other.theme == first and chosen is some(:first | :both))
        or (other.theme == second and chosen is some(:second | :both))
      @tags.has(other) == (others.has(other) or (is_sorted and is_chosen))
    }

    side = sides[tag.span]
    if side != :second { @tag(tag) }
    if side != :first { @tag(Tag { theme: second, span: tag.span }) }
  }
}

// Whether a split leaves this tag, given the tags before it and the side that its span was put on.
pub spec fn is_split_tag(
  tag: Tag,
  before: [Tag],
  first: ThemeId,
  second: ThemeId,
  side: Side?,
) -> Bool {
  if tag.theme == second {
    before.has(Tag { theme: first, span: tag.span }) and side is some(:second | :both)
  } else {
    before.has(tag) and (tag.theme != first or side is some(:first | :both))
  }
}
