// The answer that's in hand on the reading screen, and what can be done with it.
import ./session

pub live at: Int? = match session.place.visiting {
  some(visited) if visited < session.study.answers.size => visited
  else => session.study.next_unread()
}

// The answer that was read just before this one.
pub live previous: Int? = {
  turn = @at.map(it => session.study.answers[it].turn) else none
  wanted = (turn else (session.study.read_count() + 1)) - 1
  session.study.answers.find_where(answer => answer.turn == wanted)
}

pub fn finish() {
  session.apply(:finish(@at else return))
  session.visit(none)
}

pub fn go_back() { session.visit(@previous else return) }
