// The theme that's being looked back for, its queue, and the yes or no.
import ./rules/answer { Span, Tag, ThemeId }
import ./rules/look_back { Candidate, Clues }
import ./rules/repeats { queued_repeats }
import ./rules/tally { Standing }
import ./rules/words { WordIndex }
import ./session

// The texts are a value of their own, so that the index is only rebuilt when they change.
live texts = session.study.answers.map(answer => answer.text)
live index = WordIndex(@texts)

pub live behind = session.standings.filter(it => it.tally.waiting > 0)
pub live waiting = @behind.sum(it => it.tally.waiting)

pub live theme: Standing? = match session.standings.first_where(
  it => it.id == session.place.theme
) {
  some(chosen) => chosen
  none => @behind.first()
}

pub live clues = @theme.map(it => look_back.clues_for(session.study, it.id, @index)) else Clues {}

pub live queue: List<Candidate> = match @theme {
  some(it) => look_back.queue(session.study.answers, it.id, @clues, @index)
  none => []
}

pub live text: Text? = @queue.first().map(it => session.study.answers[it.at].text)

// The others in the queue that a yes or a no would go for too.
pub live repeats: List<Int> = match (@theme, @queue.first()) {
  (some(it), some(first)) if session.skips_repeats =>
    queued_repeats(session.study.answers, first.at, it.id)
  else => []
}

// What a yes would tag.
pub live passage: Span? = @text.map(it => session.selection else @clues.likeliest_passage(it))

pub fn say_yes() {
  (some(standing), some(first), some(span)) = (@theme, @queue.first(), @passage) else return
  (id, at) = (standing.id, first.at)
  tag = Tag { theme: id, span }
  session.apply(if session.skips_repeats { :tag_with_repeats(at, tag) } else { :tag(at, tag) })
  stay_on(id)
}

pub fn say_no() { rule_out([@queue.first()?.at else return] + @repeats) }

pub fn rule_out(positions: [Int]) {
  id = @theme?.id else return
  session.apply(:rule_out(copy positions, id))
  stay_on(id)
}

// If another theme took over when this one's queue ran out, her next key would answer for it.
fn stay_on(id: ThemeId) { session.show(:look_back, theme: id) }
