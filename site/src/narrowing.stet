// What she has chosen to see on Findings. It isn't stored, and Undo leaves it alone.
import ./rules/comparison { Basis, bases, compare }
import ./rules/scope { Scope }
import ./rules/tally { everyone }
import ./session

var chosen = Scope {}
var chosen_basis: Basis? = none

pub live scope = @chosen.surviving(session.study)
pub live answers = @scope.answers(session.study)
pub live people = everyone(@answers).size

pub live standings = if @scope.is_whole() {
  session.standings
} else {
  tally.standings(session.study, @answers)
}

pub live basis = bases(session.study).first_where(it => it == @chosen_basis)
pub live compared = @basis.map(it => compare(session.study, @scope, it))

pub fn narrow(to: Scope) { @chosen = to }

pub fn compare_by(choice: Basis?) { @chosen_basis = choice }

// Otherwise a choice would come back when Undo or a later file brought back its group.
task forget_what_has_gone {
  run while @chosen != @scope or @chosen_basis != @basis

  (@chosen, @chosen_basis) = (@scope, @basis)
}
