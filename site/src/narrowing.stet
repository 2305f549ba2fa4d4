// What she has chosen to see on Findings. It isn't stored, and Undo leaves it alone.
import ./rules/scope { Scope }
import ./rules/tally { everyone }
import ./session

var chosen = Scope {}

pub live scope = @chosen.surviving(session.study)
pub live answers = @scope.answers(session.study)
pub live people = everyone(@answers).size

pub live standings = if @scope.is_whole() {
  session.standings
} else {
  tally.standings(session.study, @answers)
}

pub fn narrow(to: Scope) { @chosen = to }

// Otherwise a choice would come back when Undo or a later file brought back its group.
task forget_what_has_gone {
  run while @chosen != @scope

  @chosen = @scope
}
