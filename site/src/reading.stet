// The answer that's in hand on the reading screen, and what can be done with it.
import widgets/toasts
import ./rules/answer { Answer, Span, Tag, ThemeId }
import ./rules/change { Change }
import ./rules/passages { whole }
import ./rules/study { Wording }
import ./session

// This many themes have a digit for a key.
pub const numbered_themes = 9

pub live at: Int? = match session.place.visiting {
  some(mark) if session.bookmarks.find(mark) is some(visited) => visited
  else => session.study.next_unread()
}

pub live answer: Answer? = @at.map(it => session.study.answers[it])

// What a theme would be put on.
live passage: Span? = @answer.map(it => session.selection else whole(it.text))

// The answer that was read just before this one.
pub live previous: Int? = {
  wanted = (@answer?.turn else (session.study.read_count() + 1)) - 1
  session.study.answers.find_where(it => it.turn == wanted)
}

pub fn finish() {
  read_before = session.study.read_count()
  is_done = session.apply(:finish(@at else return, session.skips_repeats))
  newly_read = session.study.read_count() - read_before
  session.read_on(if is_done and newly_read > 0 { newly_read - 1 } else { 0 })
}

pub fn go_back() { session.visit(@previous else return) }

pub fn is_tagged(theme: ThemeId) -> Bool {
  span = @passage else return false
  @answer?.tags.has(Tag { theme, span }) else false
}

pub fn toggle(theme: ThemeId) {
  (some(position), some(span)) = (@at, @passage) else return
  tag = Tag { theme, span }
  session.apply(if is_tagged(theme) { :untag(position, tag) } else { :tag(position, tag) })
}

pub fn invent(name: Str, tags_passage: Bool = true) {
  change = if tags_passage and @at is some(at) and @passage is some(span) {
    Change.invent(Wording { name }, at, span)
  } else {
    Change.add_theme(Wording { name })
  }

  if not session.apply(change) { return }
  waiting = session.standings.last()?.tally.waiting else 0
  if waiting > 0 {
    toasts.show("Queued {waiting.with_noun("earlier answer", "earlier answers")} for “{name}”.")
  }
}
