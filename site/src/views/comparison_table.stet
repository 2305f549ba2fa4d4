// The view as a table, with a row for each theme and a column for each question or group.
import browser { ResizeObserver }
import fields
import icons { Icon }
import extra/data_table { Query }
import extra/data_table/pagination { Pagination }
import ../narrowing
import ../rules/comparison { Basis, Comparison, Part }
import ../rules/tally { Standing, Tally, percent }
import ./parts { Count, ThemeName, hue }
import ./quotation_list { show_quotations }

// A column such as a postcode can have thousands of groups, which would take a long time to draw.
const groups_per_page = 50

// `rank` is the theme's position in the comparison.
pub data Row { rank: Int, name: Text }
pub Row is fields.Fields

pub view ComparisonTable(basis: Basis, compared: Comparison) {
  var wanted_page = 1
  var has_more_before = false
  var has_more_after = false

  live groups = compared.parts.size - 1
  live page_count = max(1, @groups.ceil_div(groups_per_page))
  live page = min(@wanted_page, @page_count)
  live skipped = (@page - 1) * groups_per_page
  live rows = List.filled_by(compared.themes.size, rank => Row {
    rank,
    name: compared.themes[rank].wording.name,
  })

  // The positions of All and of this page's groups. They name the columns, since labels can repeat.
  live shown =
    [0] + List.filled_by(min(groups_per_page, @groups - @skipped), at => 1 + @skipped + at)
  live columns = [data_table.column("name", "Theme", sortable: false)]
    + @shown.map(at => data_table.column("{at}", compared.parts[at].label, has_data: false))
  live table = data_table.table(@rows, row => "{row.rank}", @columns, query: Query {
    page_size: max(1, @rows.size),
  })

  // Widths are rounded and the scrolling isn't, so the end can seem up to a pixel away.
  fn measure(box: Element) {
    @has_more_before = box.scroll_left > 1.0
    @has_more_after = F64(box.scroll_width - box.client_width) - box.scroll_left > 1.0
  }

  fn watch(box: Element) {
    observer = ResizeObserver(_ => measure(box))
    observer.observe(box)
    if box.query_selector("table") is some(inside) { observer.observe(inside) }
    box.on_scroll(_ => measure(box))
  }

  <section class="paper stack comparison" class.is-cut-off={@has_more_after}>
    <h2>"Compared by {basis.label()}"</h2>
    <p class="hint muted">
      "{compared.themes.size.with_noun("theme", "themes")} in {@groups.with_noun("group", "groups")}. "
      "Choose a cell to see its quotations. A + marks a count that's incomplete."
    </p>
    if @has_more_before or @has_more_after {
      <p class="row hint sideways">
        if @has_more_before {
          <span><Icon name={icons.arrow_left}/>"More to the left"</span>
        }
        if @has_more_after {
          <span class="end">"More groups to the right"<Icon name={icons.arrow_right}/></span>
        }
      </p>
    }
    <data_table.Table
      table={@table}
      label="Comparison"
      empty="Counts will appear as you invent themes."
      class="pin-first"
      on.mount={watch(element)}
    >
      view cell(row, field) {
        theme = compared.themes.get(row.rank) else return
        if field.to_int() is some(at) {
          part = compared.parts.get(at) else return
          <Cell theme={theme} part={part} tally={part.tallies[row.rank]}/>
        } else {
          <ThemeName id={theme.id}/>
        }
      }
    </data_table.Table>
    if @page_count > 1 {
      <Pagination
        label="Pages of groups"
        page={@page}
        page_count={@page_count}
        on.change={@wanted_page = value}
      />
    }
  </section>
}

view Cell(theme: Standing, part: Part, tally: Tally) {
  fn choose() {
    narrowing.narrow(part.scope)
    show_quotations(theme.id)

    // Narrowing takes the other columns away, and may move this one.
    Window.focus("quotations")
  }

  <button
    class="plain cell themed"
    style.--hue={hue(theme.id)}
    style.--share="{percent(tally.respondents, part.base)}%"
    on.click={choose()}
  >
    <span><Count tally={tally}/>" of {part.base.with_commas()} "</span>
    <span class="muted">"({tally.share(part.base)})"</span>
    if part.has_small_base() { <small class="warning">" small base"</small> }
  </button>
}
