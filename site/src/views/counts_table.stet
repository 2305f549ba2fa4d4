// Each theme's count, beside a strip that shows which answers have been considered for it.
import fields
import extra/data_table
import ../narrowing
import ../rules/answer { ThemeId }
import ../rules/coverage { Cover }
import ../rules/tally { Standing, percent }
import ./parts { Count, ThemeName, hue }
import ./quotation_list { show_quotations }
import ./theme_menu { ThemeMenu }

// What the table sorts by.
pub data Row { id: Int, name: Text, respondents: Int, unconsidered: Int }
pub Row is fields.Fields

pub view CountsTable(chosen: ThemeId?) {
  live rows = narrowing.standings.map(it => Row {
    id: Int(it.id),
    name: it.wording.name,
    respondents: it.tally.respondents,
    unconsidered: it.tally.unconsidered(),
  })

  live largest = @rows.map(row => row.respondents).max() else 0
  live columns = [
    data_table.column("name", "Theme", width: 200),
    data_table.column("respondents", "Respondents", width: 210),
    data_table.column("unconsidered", "Answers considered"),
    data_table.actions_column("Change"),
  ]
  live table = data_table.table(@rows, row => "{row.id}", @columns, default_sort: "-respondents")

  <section class="paper stack counts">
    <h2>"Theme counts"</h2>
    <data_table.Table
      table={@table}
      label="Theme counts"
      empty="Counts will appear as you invent themes."
    >
      view cell(row, field) {
        standing = narrowing.standings.first_where(it => Int(it.id) == row.id) else return
        match field {
          "name" => <NameButton id={standing.id} is_chosen={standing.id == chosen}/>
          "respondents" => <Bar standing={standing} largest={@largest} people={narrowing.people}/>
          "unconsidered" => <Strip standing={standing}/>
          else => <ThemeMenu theme={standing}/>
        }
      }
    </data_table.Table>
    if @table.page_count > 1 { <data_table.Footer table={@table}/> }
    if not @rows.is_empty() { <Legend/> }
  </section>
}

view NameButton(id: ThemeId, is_chosen: Bool) {
  <button class="plain name" aria-current={is_chosen} on.click={show_quotations(id)}>
    <ThemeName id={id}/>
  </button>
}

view Bar(standing: Standing, largest: Int, people: Int) {
  live count = standing.tally.respondents

  <div class="measure themed" style.--hue={hue(standing.id)}>
    <div class="bar" style.width="{percent(@count, largest)}%"></div>
    <span>
      <Count tally={standing.tally}/>
      <small class="muted">" of {people.with_commas()} ({standing.tally.share(people)})"</small>
    </span>
  </div>
}

// A large study has thousands of runs, so all those of one kind are drawn as one shape.
view Strip(standing: Standing) {
  live runs = coverage.runs(narrowing.answers, standing.id)

  <div class="measure">
    <svg
      class="strip"
      viewBox="0 0 {narrowing.answers.size} 1"
      preserveAspectRatio="none"
      aria-hidden="true"
    >
      for cover in Cover.all {
        boxes = @runs
          .filter(run => run.cover == cover)
          .map(run => "M{run.start} 0h{run.size}v1H{run.start}z")
        if not boxes.is_empty() { <path class="cover-{cover.name}" d={boxes.join("")}/> }
      }
    </svg>
    <small class={if standing.tally.is_complete() { "success" } else { "muted" }}>
      {standing.tally.status(has_commas: true)}
    </small>
  </div>
}

view Legend() {
  <p class="row hint muted legend">
    "From the first answer to the last:"
    for cover in Cover.all {
      <span>
        <svg viewBox="0 0 1 1" aria-hidden="true">
          <rect class="cover-{cover.name}" width="1" height="1"/>
        </svg>
        {cover.label}
      </span>
    }
  </p>
}
