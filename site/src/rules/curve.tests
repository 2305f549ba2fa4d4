import ./fixtures { invent, study_of }
import ./project { read_project, write_project }

// Reads this many answers out of 200, inventing a theme during each of the `turns`.
fn curve_after(read: Int, turns: [Int]) -> Curve {
  var study = study_of(List.filled(200, ("Ann", "Fine")))
  for at in 0..=read {
    if turns.has(at + 1) { _ = invent(edit study, "Theme {at}") }
    if at < read { study.finish(at) }
  }

  Curve(study)
}

expect curve_after(5, [1, 4]).corners() == [(0, 0), (1, 0), (1, 1), (4, 1), (4, 2), (5, 2)]
expect curve_after(5, [6]).reached == 6
expect curve_after(9, [1]).trend() == :too_early
expect curve_after(50, []).trend() == :too_early
expect curve_after(20, [1, 11]).summary() == "1 new theme in the last 10 answers."
expect curve_after(21, [1, 11]).summary() == "No new theme in the last 10 answers."
expect curve_after(100, [81]).trend() == :rising
expect curve_after(100, [80]).trend() == :level

test "the curve closes up as answers are removed, and a project file keeps it" {
  var study = study_of(List.filled(12, ("Ann", "Fine")))
  for at in 0..12 {
    if at + 1 is 1 | 5 | 12 { _ = invent(edit study, "Theme {at}") }
    study.finish(at)
  }

  study.remove_answer(2)
  expect Curve(study).arrivals.map(it => it.turn) == [1, 4, 11]
  study.remove_answer(10)
  expect Curve(study).arrivals.map(it => it.turn) == [1, 4, 10]
  expect read_project(write_project(study)).map(opened => Curve(opened)) == Curve(study)
}

expect ticks(1) == [0, 1]
expect ticks(7) == [0, 2, 4, 6]
expect ticks(49) == [0, 10, 20, 30, 40]
expect ticks(1500) == [0, 500, 1000, 1500]
