// A whole piece of research: the answers, and the themes that have been invented for them.
//
// An answer is known by its position, which changes if an earlier one is removed. A change that
// names an answer or a theme that isn't there does nothing.
import json { Json }
import text_search
import unicode
import ./answer {
  Answer, Respondent, Side, Span, Tag, ThemeId, closed_up, is_coded_like, is_merge_of,
  is_merged_check, is_split_tag,
}
import ./groups { Value, has_let_go, has_taken, not_given }
import ./importing/choices { Choices }
import ./repeats {
  are_coded, follows, has_followed, is_match, is_passed_over, is_queued_repeat, is_source,
  matching_span, queued_repeats, repeats_after,
}
import ./tally { everyone, respondents_for }

// What the researcher calls a theme, and her note on what belongs in it.
pub data Wording { name: Text, note: Text = "" }

// `turn` is the place, in the order of reading, of the answer that was in hand when it was named.
pub data Theme { wording: Wording, turn: Int }

// An answer as it's imported, before anything is known about it.
pub data Entry { respondent: Respondent, text: Text, question: Text = "" }

pub fn entry_of(answer: Answer) -> Entry {
  Entry { respondent: answer.respondent, question: answer.question, text: answer.text }
}

// All that one import brings.
pub data Batch { entries: List<Entry>, values: List<Value> = [], choices: Choices = Choices {} }

// `sides` says where each passage goes, by its answer and its span.
pub data Split { first: Wording, second: Wording, sides: Map<Int, Map<Span, Side>> = Map() }

pub type Study {
  pub readonly title: Text,
  pub readonly answers: List<Answer>,
  pub readonly themes: Map<ThemeId, Theme>,
  pub readonly next_theme: ThemeId,

  // The columns to compare by. Under each header is the value of each person who has one.
  pub readonly columns: Map<Text, Map<Respondent, Text>> = Map(),

  // What she chose for the columns of the tables that she has imported.
  pub readonly choices: Choices = Choices {},
}
  claim every id, _ in @themes { id < @next_theme }

  // Nothing is known about a theme that doesn't exist, so a new one starts with a clean slate.
  claim every answer in @answers {
    every tag in answer.tags { @themes.has(tag.theme) }
  }
  claim every answer in @answers {
    every id in answer.checked { @themes.has(id) }
  }

  // No theme turned up later than the answer that's in hand.
  // allow(slow-guard): it's one pass over the answers for each theme, as counting them is.
  claim every _, theme in @themes {
    0 <= theme.turn <= @answers.count(answer => answer.is_read()) + 1
  }

pub Study is Json

pub fn Study.new(title: Str = "") -> Study {
  Study { title, answers: [], themes: Map(), next_theme: ThemeId(0) }
}

pub fn Study.read_count(self) -> Int { @answers.count(answer => answer.is_read()) }

// The latest place in the order of reading at which a theme can have turned up.
fn turn_in_hand(answers: [Answer]) -> Int {
  min(answers.count(answer => answer.is_read()) + 1, answers.size)
}

pub fn Study.next_unread(self) -> Int? { @answers.find_where(answer => not answer.is_read()) }

pub fn Study.theme_named(self, name: Str) -> ThemeId? {
  @themes.keys().first_where(id => text_search.equals_no_case(@themes[id].wording.name, name))
}

// Why a name can't be given to a theme that takes the place of those in `replaced`.
pub fn Study.name_problem(self, typed: Str, replaced: [ThemeId]) -> Text? {
  name = unicode.trim(typed)
  if name.is_empty() { return "Give the theme a name." }
  if replaced.has(try @theme_named(name)) { return none }
  "There's already a theme called “{name}”."
}

pub fn Study.add_answers(edit self, entries: [Entry]) {
  claim @answers == old @answers + entries.map(unread_answer)

  @answers.append(entries.map(unread_answer))
}

fn unread_answer(entry: Entry) -> Answer { Answer(entry.respondent, entry.text, entry.question) }

pub fn Study.stored_value(self, person: Respondent, column: Str) -> read Text? {
  @columns.get(column)?.get(person)
}

// The group that this person is in, under this column.
pub fn Study.value_of(self, person: Respondent, column: Str) -> Text {
  @stored_value(person, column) else not_given
}

pub fn Study.has_answer_from(self, person: Respondent) -> Bool {
  @answers.any(answer => answer.respondent == person)
}

pub fn Study.add_values(edit self, values: [Value]) {
  // No answer, tag or no changes.
  claim identical(self, Study { ..old self, columns: @columns })
  claim has_taken(self, old self, values)

  people = everyone(@answers)
  for done, value in values {
    invariant has_taken(self, old self, values[..done])

    if not people.has(value.respondent) { continue }
    edit column = @columns.get_or_insert(value.column, Map())
    if not value.text.is_empty() { column[value.respondent] = value.text }
  }
}

// The answers go in first, so that their authors can be given values.
pub fn Study.add(edit self, batch: Batch) {
  @add_answers(batch.entries)
  @add_values(batch.values)
  @choices.update(batch.choices)
}

pub fn Study.can_remove_answer(self, at: Int) -> Bool {
  @answers.size > 1 and 0 <= at < @answers.size
}

pub fn Study.remove_answer(edit self, at: Int) {
  claim if is_numbered(old @answers) { is_numbered(@answers) }
  claim if old @can_remove_answer(at) {
    is_without(@answers, old @answers, at)
  } else {
    identical(self, old self)
  }

  // The order of reading closes up, and the curve with it.
  claim if old @can_remove_answer(at) {
    every now, answer in @answers {
      was = (old @answers)[if now < at { now } else { now + 1 }]
      answer.turn == was.turn.map(turn => closed_up(turn, (old @answers)[at].turn))
    }
  }

  claim every id: ThemeId { @themes.get(id)?.wording == (old @themes).get(id)?.wording }
  claim if old @can_remove_answer(at) {
    every id, theme in old @themes {
      @themes.get(id)?.turn
        == min(closed_up(theme.turn, (old @answers)[at].turn), turn_in_hand(@answers))
    }
  }

  claim if old @can_remove_answer(at) {
    @read_count() == old @read_count() - (if (old @answers)[at].is_read() { 1 } else { 0 })
  }

  claim if old @can_remove_answer(at) { has_let_go(self, old self, (old @answers)[at].respondent) }

  if not @can_remove_answer(at) { return }
  author = @answers[at].respondent
  gone = @answers.remove(at).turn
  for edit answer in @answers { answer.close_up(gone) }
  prove every now, answer in @answers {
    answer.turn == (old @answers)[if now < at { now } else { now + 1 }].turn.map(
      turn => closed_up(turn, gone)
    )
  }

  prove @answers.count(it => it.is_read()) == old @read_count() - (if gone is none { 0 } else { 1 })
  latest = turn_in_hand(@answers)
  for _, edit theme in @themes { theme.turn = min(closed_up(theme.turn, gone), latest) }
  if not @has_answer_from(author) {
    for _, edit column in @columns { column.swap_remove(author) }
  }
}

// Whether just this answer has gone, and the rest have their own words, author, tags and noes.
pub spec fn is_without(after: [Answer], before: [Answer], gone: Int) -> Bool {
  after.size == before.size - 1 and every at, answer in after {
    was = before[if at < gone { at } else { at + 1 }]
    answer.has_same_words(was) and answer.tags == was.tags and answer.checked == was.checked
  }
}

// Whether the answers that have been read are numbered from 1, with no gap or repeat.
spec fn is_numbered(answers: [Answer]) -> Bool {
  every at, answer in answers {
    if answer.turn is some(turn) {
      1 <= turn <= answers.count(it => it.is_read())
        and every earlier in 0..at { answers[earlier].turn != turn }
    }
  }
}

pub fn Study.add_theme(edit self, wording: Wording) -> ThemeId {
  claim @themes.has(result) and not (old @themes).has(result)
  claim identical(@answers, old @answers)

  // Every answer that has been read is queued for the new theme.
  claim every answer in @answers {
    not answer.is_considered(result) and answer.is_waiting(result) == answer.is_read()
  }

  id = @next_theme
  @themes[id] = Theme { wording, turn: turn_in_hand(@answers) }
  @next_theme = ThemeId(Int(id) + 1)
  id
}

pub fn Study.reword(edit self, id: ThemeId, wording: Wording) {
  if edit @themes.get(id) is some(theme) { theme.wording = wording }
}

pub fn Study.reopen(edit self, id: ThemeId) {
  claim identical(self, Study { ..old self, answers: @answers })
    and @answers.size == old @answers.size

  // Its noes go, and nothing else changes.
  claim every at, answer in old @answers {
    now = @answers[at]
    now.has_same_words(answer)
      and now.turn == answer.turn
      and now.tags == answer.tags
      and every theme: ThemeId {
        now.checked.has(theme) == (answer.checked.has(theme) and theme != id)
      }
  }

  claim every person: Respondent {
    respondents_for(@answers, id).has(person) == respondents_for(old @answers, id).has(person)
  }

  for edit answer in @answers { answer.reopen(id) }
}

pub fn Study.finish(edit self, at: Int) {
  // An answer that's read is considered for just the themes that exist now.
  claim if 0 <= at < @answers.size and not (old @answers)[at].is_read() {
    every id: ThemeId { @answers[at].is_considered(id) == @themes.has(id) }
  }

  turn = @read_count() + 1
  if edit @answers.get(at) is some(answer) { answer.finish(turn, @themes.keys()) }
}

// Finishes this answer, and passes over the repeats that come next.
pub fn Study.finish_with_repeats(edit self, at: Int) {
  claim identical(self, Study { ..old self, answers: @answers })
    and @answers.size == old @answers.size
  claim every next, was in old @answers {
    now = @answers[next]
    if is_passed_over(old @answers, at, next) {
      now.has_same_words(was) and has_followed(@answers, old @answers, at, next)
    } else if next == at and not was.is_read() {
      now.has_same_words(was)
        and now.tags == was.tags
        and now.checked == @themes.keys()
        and now.turn is some(turn)
        and turn == old @read_count() + 1
    } else {
      identical(now, was)
    }
  }

  sources = repeats_after(@answers, at)
  @finish(at)
  spec finished = @answers
  prove sources.is_empty() or @read_count() == old @read_count() + 1
  prove not sources.has(at)
  @code_repeats(sources)
  prove every next in 0..@answers.size {
    range_list(0, next).count(it => sources.has(it))
      == range_list(0, next).count(it => is_passed_over(old @answers, at, it))
  }

  prove every next, source in sources {
    is_source(old @answers, at, next, source)
      and identical(@answers[source], finished[source])
      and is_coded_like(@answers[next], @answers[source])
  }

  prove every next, _ in sources {
    @answers[next].turn is some(turn)
      and turn
        == old @read_count()
          + 2
          + range_list(0, next).count(it => is_passed_over(old @answers, at, it))
  }

  prove every next, source in sources { has_followed(@answers, old @answers, at, next) } by {
    prove 0 <= source < @answers.size and follows(@answers, old @answers, at, next, source)
  }
}

fn Study.code_repeats(edit self, sources: Map<Int, Int>) {
  proved require every at, source in sources {
    0 <= at < @answers.size
      and 0 <= source < @answers.size
      and not sources.has(source)
      and @answers[at].tags.is_empty()
  }

  claim identical(self, Study { ..old self, answers: @answers })
  claim are_coded(self, old self, sources, @answers.size)

  var turn = @read_count()
  for next in 0..@answers.size {
    invariant identical(self, Study { ..old self, answers: @answers })
    invariant are_coded(self, old self, sources, next)
    invariant turn == old @read_count() + range_list(0, next).count(it => sources.has(it))

    source = sources.get(next) else continue
    turn += 1
    @answers[next].code_like(copy @answers[source], turn)
  }
}

pub fn Study.tag(edit self, at: Int, tag: Tag) {
  if @themes.has(tag.theme) and edit @answers.get(at) is some(answer) { answer.tag(tag) }
}

// Also tags the matching words of each answer in the theme's queue that repeats this one.
pub fn Study.tag_with_repeats(edit self, at: Int, tag: Tag) {
  claim has_only_tagged(self, old self)
  claim every other, was in old @answers {
    every it: Tag {
      is_added = if other == at {
        it == tag and it.span.fits(was.text)
      } else {
        is_queued_repeat(old @answers, at, tag.theme, other)
          and is_match(it, was.text, tag, (old @answers)[at].text)
      }

      @answers[other].tags.has(it) == (was.tags.has(it) or (@themes.has(tag.theme) and is_added))
    }
  }

  text = copy (@answers.get(at)?.text else return)
  if not tag.span.fits(text) { return }
  others = queued_repeats(@answers, at, tag.theme)
  for done, next in others {
    invariant has_only_tagged(self, old self)
    invariant every other, was in old @answers {
      every it: Tag {
        is_added = others[..done].has(other) and is_match(it, was.text, tag, text)
        @answers[other].tags.has(it) == (was.tags.has(it) or (@themes.has(tag.theme) and is_added))
      }
    }

    @tag(next, Tag { ..tag, span: matching_span(tag.span, text, @answers[next].text) })
  }

  @tag(at, tag)
}

// Whether nothing has changed but the answers' tags.
spec fn has_only_tagged(after: Study, before: Study) -> Bool {
  identical(after, Study { ..before, answers: after.answers })
    and after.answers.size == before.answers.size
    and every at, was in before.answers {
      now = after.answers[at]
      now.has_same_words(was) and now.turn == was.turn and now.checked == was.checked
    }
}

pub fn Study.untag(edit self, at: Int, tag: Tag) {
  if edit @answers.get(at) is some(answer) { answer.untag(tag) }
}

pub fn Study.rule_out(edit self, at: Int, id: ThemeId) {
  if @themes.has(id) and edit @answers.get(at) is some(answer) { answer.rule_out(id) }
}

pub fn Study.rule_out_all(edit self, positions: [Int], id: ThemeId) {
  claim is_ruled_out(self, old self, positions, id)

  for done, at in positions {
    invariant is_ruled_out(self, old self, positions[..done], id)

    @rule_out(at, id)
  }
}

// Whether all that has changed is a no to this theme, for each of these answers that was waiting.
spec fn is_ruled_out(after: Study, before: Study, positions: [Int], id: ThemeId) -> Bool {
  identical(after.themes, before.themes)
    and after.answers.size == before.answers.size
    and every at, answer in before.answers {
      now = after.answers[at]
      is_no = positions.has(at) and before.themes.has(id) and answer.is_waiting(id)
      now.has_same_words(answer)
        and now.turn == answer.turn
        and now.tags == answer.tags
        and every theme: ThemeId {
          now.checked.has(theme) == (answer.checked.has(theme) or (is_no and theme == id))
        }
    }
}

pub fn Study.remove_theme(edit self, id: ThemeId) {
  for edit answer in @answers { answer.forget(id) }
  @themes.retain((other, _) => other != id)
}

pub fn Study.can_merge(self, from: ThemeId, into: ThemeId) -> Bool {
  from != into and @themes.has(from) and @themes.has(into)
}

// The merged theme dates from whichever of the two turned up first.
pub fn Study.merge(edit self, from: ThemeId, into: ThemeId, wording: Wording) {
  claim @answers.size == old @answers.size
  claim if old @can_merge(from, into) {
    every at, answer in @answers { is_merge_of(answer, (old @answers)[at], from, into) }
  }

  // No passage is lost.
  claim every at, answer in old @answers {
    every tag in answer.tags {
      @answers[at].tags.has(tag) or @answers[at].tags.has(Tag { theme: into, span: tag.span })
    }
  }

  // Every passage of either theme ends up in the merged one, and no other appears.
  claim if old @can_merge(from, into) {
    every at, answer in old @answers {
      every tag: Tag {
        was_moved = tag.theme == into and answer.tags.has(Tag { theme: from, span: tag.span })
        @answers[at].tags.has(tag) == (was_moved or (tag.theme != from and answer.tags.has(tag)))
      }
    }
  }

  // The two themes become one, and the rest are as they were.
  claim if old @can_merge(from, into) {
    turn = min((old @themes)[from].turn, (old @themes)[into].turn)
    not @themes.has(from) and @themes.get(into) == Theme { wording, turn }
  }

  claim every id: ThemeId {
    id == from or id == into or @themes.get(id) == old @themes.get(id)
  }

  // A no carries over if it was a no to both.
  claim if old @can_merge(from, into) {
    every at, answer in old @answers {
      every id: ThemeId {
        @answers[at].checked.has(id) == is_merged_check(id, answer.checked, from, into)
      }
    }
  }

  // The merged theme has just the people who were behind either one.
  claim if old @can_merge(from, into) {
    every person: Respondent {
      respondents_for(@answers, into).has(person)
        == (respondents_for(old @answers, from).has(person)
          or respondents_for(old @answers, into).has(person))
    }
  }

  if not @can_merge(from, into) { return }
  for edit answer in @answers { answer.merge(from, into) }
  @themes[into] = Theme { wording, turn: min(@themes[from].turn, @themes[into].turn) }
  @themes.retain((id, _) => id != from)
}

// A theme can't be split until she has sorted every one of its passages.
pub fn Study.can_split(self, id: ThemeId, split: Split) -> Bool {
  claim result
    == (@themes.has(id) and every at, answer in @answers {
      every tag in answer.tags {
        tag.theme != id or split.sides.get(at)?.get(tag.span) is not none
      }
    })

  @themes.has(id)
    and every at, answer in @answers { answer.is_sorted(id, split.sides.get(at) else Map()) }
}

// The first half keeps the theme's id, and so its color and its key.
pub fn Study.split(edit self, id: ThemeId, split: Split) {
  spec goes_ahead = old @can_split(id, split)
  claim goes_ahead or identical(self, old self)

  // The halves are worded as she asked.
  claim if goes_ahead {
    @themes.get(id)?.wording == split.first
      and @themes.get(old @next_theme)?.wording == split.second
  }

  // The first half keeps the theme's place on the curve, and the second turns up now.
  claim if goes_ahead and (old @themes).get(id) is some(whole) {
    @themes.get(id)?.turn == whole.turn
      and @themes.get(old @next_theme)?.turn == min(old @read_count() + 1, @answers.size)
  }

  claim every other: ThemeId {
    other == id or other == old @next_theme or @themes.get(other) == old @themes.get(other)
  }

  // Every answer that's been read is queued for each half that it has no passage in.
  claim if goes_ahead {
    every answer in @answers {
      every half in [id, old @next_theme] { answer.is_considered(half) == answer.mentions(half) }
    }
  }

  // No passage is lost.
  claim every at, answer in old @answers {
    every tag in answer.tags {
      @answers[at].tags.has(tag)
        or @answers[at].tags.has(Tag { theme: old @next_theme, span: tag.span })
    }
  }

  // Each passage goes to the half that she chose, or to both.
  claim if goes_ahead {
    every at, answer in old @answers {
      every tag: Tag {
        side = split.sides.get(at)?.get(tag.span)
        @answers[at].tags.has(tag) == is_split_tag(tag, answer.tags, id, old @next_theme, side)
      }
    }
  }

  // A split rules nothing out, and every other theme keeps its noes.
  claim every at, answer in old @answers {
    every theme: ThemeId {
      @answers[at].checked.has(theme)
        == (answer.checked.has(theme) and not (goes_ahead and theme == id))
    }
  }

  if not @can_split(id, split) { return }
  @reword(id, split.first)
  second = @add_theme(split.second)
  for at in 0..@answers.size {
    // The answers before this one have been sorted, and the rest haven't been touched.
    invariant @answers.size == old @answers.size
    invariant every later in at..@answers.size { identical(@answers[later], (old @answers)[later]) }
    invariant every done in 0..at {
      every tag: Tag {
        side = split.sides.get(done)?.get(tag.span)
        @answers[done].tags.has(tag)
          == is_split_tag(tag, (old @answers)[done].tags, id, second, side)
      }
    }

    @answers[at].split(id, second, split.sides.get(at) else Map())
  }
}
