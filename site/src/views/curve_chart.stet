// The curve that shows whether new themes are still turning up.
import ../rules/curve { Curve, ticks }
import ../session
import ./parts { hue }

pub view CurveChart(is_small: Bool = false, is_beside_a_part: Bool = false) {
  live growth = Curve(session.study)

  <section class="paper stack curve" class.compact={is_small}>
    <header class="row">
      <h2>"New themes"</h2>
      <span
        class="badge end"
        class.warning={@growth.trend() == :rising}
        class.success={@growth.trend() == :level}
      >
        {@growth.trend().label}
      </span>
    </header>
    <p class="muted">{@growth.summary(has_commas: true)}</p>
    if is_beside_a_part {
      <p class="muted">"This curve is of the whole study, and not just what's in view."</p>
    }
    <Plot growth={@growth} answers={session.study.answers.size}/>
  </section>
}

// Only the staircase is stretched to fit. The dots and labels are placed by percentages, so that
// they keep their size on any screen.
view Plot(growth: Curve, answers: Int) {
  live top = growth.arrivals.size + 1
  live points = growth.corners().map(((read, themes)) => "{read},{@top - themes}").join(" ")

  fn across(read: Int) -> F64 { 100.0 * F64(read) / F64(answers) }
  fn down(themes: Int) -> F64 { 100.0 * F64(@top - themes) / F64(@top) }

  <div class="plot">
    <svg role="group" aria-label="The number of themes, by the number of answers read">
      <rect
        class="window"
        x="{across(growth.reached - growth.window())}%"
        width="{across(growth.window())}%"
        height="100%"
      />
      for themes in ticks(@top) {
        <line x2="100%" y1="{down(themes)}%" y2="{down(themes)}%"/>
        <text x="-8" y="{down(themes)}%" dy="4" text-anchor="end">{themes.with_commas()}</text>
      }
      for read in ticks(answers) {
        <text x="{across(read)}%" y="100%" dy="16" text-anchor="middle">{read.with_commas()}</text>
      }
      <text x="50%" y="100%" dy="32" text-anchor="middle">"Themes so far, by answers read"</text>
      <svg viewBox="0 0 {answers} {@top}" preserveAspectRatio="none">
        <polyline points={@points}/>
      </svg>
      for arrival in growth.arrivals {
        label = "{arrival.name}, at answer {arrival.turn.with_commas()}"
        <circle
          class="themed"
          style.--hue={hue(arrival.theme)}
          cx="{across(arrival.turn)}%"
          cy="{down(arrival.total)}%"
          r="5"
          role="img"
          tabindex="0"
          aria-label={label}
          data-tip={label}
        />
      }
    </svg>
  </div>
}
