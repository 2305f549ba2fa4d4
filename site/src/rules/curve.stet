// How the number of themes has grown with the number of answers read.
import ./answer { ThemeId }
import ./study { Study }
import ./tally { figure }

// The curve is judged by its last fifth, or by this many answers if that's more.
const shortest_window = 10

// `total` is how many of today's themes there were once this one had turned up.
pub data Arrival { key theme: ThemeId, name: Text, turn: Int, total: Int }

// `reached` counts the answer in hand too, if a theme has turned up in it.
pub data Curve { arrivals: List<Arrival>, reached: Int }

pub table Trend | label: Str {
  too_early     | "Too early to tell"
  rising        | "Still turning up"
  level         | "Leveling off"
}

pub fn Curve.new(study: Study) -> Curve {
  // Each of today's themes is one step, where it turned up.
  claim result.arrivals.size == study.themes.size
  claim every id, theme in study.themes {
    any it in result.arrivals { it.theme == id and it.turn == theme.turn }
  }

  claim every at, it in result.arrivals {
    it.total == at + 1 and (at == 0 or result.arrivals[at - 1].turn <= it.turn)
  }

  // It runs as far as she has read, or to its last step.
  claim result.reached >= study.answers.count(answer => answer.is_read())
  claim every it in result.arrivals { it.turn <= result.reached }
  claim result.reached == study.answers.count(answer => answer.is_read())
    or result.reached == result.arrivals.last()?.turn

  themes = study.themes.map((id, theme) => (theme.turn, id)).sorted()
  arrivals = List.filled_by(themes.size, at => {
    (turn, id) = themes[at]
    Arrival { theme: id, name: study.themes[id].wording.name, turn, total: at + 1 }
  })

  Curve { reached: max(study.read_count(), arrivals.last()?.turn else 0), arrivals }
}

pub fn Curve.window(self) -> Int { min(@reached, max(shortest_window, @reached / 5)) }

fn Curve.recent(self) -> Int { @arrivals.count(it => it.turn > @reached - @window()) }

pub fn Curve.trend(self) -> Trend {
  // It's leveling off if no theme turned up in the last fifth, or the last ten if that's more.
  spec is_quiet = every it in @arrivals { @reached - it.turn >= max(10, @reached / 5) }
  claim (result == :level) == (@arrivals.size > 0 and @reached >= 10 and is_quiet)
  claim (result == :rising) == (@reached >= 10 and not is_quiet)

  if @arrivals.is_empty() or @reached < shortest_window { return :too_early }
  if @recent() > 0 { :rising } else { :level }
}

pub fn Curve.summary(self, has_commas: Bool = false) -> Text {
  last = @arrivals.last() else return "No themes have turned up yet."
  if @recent() == 0 {
    return "No new theme in the last {figure(@reached - last.turn, has_commas)} answers."
  }

  answers = if @window() == 1 { "answer" } else { "{figure(@window(), has_commas)} answers" }
  "{@recent().with_noun("new theme", "new themes")} in the last {answers}."
}

// The corners of the staircase, each as the answers read and the themes so far.
pub fn Curve.corners(self) -> List<(Int, Int)> {
  var points: List<(Int, Int)> = [(0, 0)]
  for it in @arrivals {
    points.extend([(it.turn, it.total - 1), (it.turn, it.total)])
  }

  points.push((@reached, @arrivals.size))
  points
}

// Up to six round numbers to mark on an axis that runs from 0 to `limit`.
pub fn ticks(limit: Int) -> List<Int> {
  var power = 1
  while limit / (5 * power) > 5 { power *= 10 }
  step = [power, 2 * power].first_where(it => limit / it <= 5) else (5 * power)
  List.filled_by(limit / step + 1, at => at * step)
}
