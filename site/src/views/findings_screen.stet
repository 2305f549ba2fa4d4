// What the study has found so far, and how far it can be trusted.
import ../looking_back
import ../rules/tally { everyone, ranked }
import ../session
import ./counts_table { CountsTable }
import ./curve_chart { CurveChart }
import ./export_menu { ExportMenu }
import ./quotation_list { QuotationList }

pub view FindingsScreen() {
  live people = everyone(session.study.answers).size
  live complete = session.standings.count(it => it.tally.is_complete())
  live chosen = match session.standings.first_where(it => it.id == session.place.theme) {
    some(standing) => some(standing)
    none => ranked(session.standings).first()
  }

  <div class="stack findings">
    <header class="row">
      <h1>{session.study.title}</h1>
      <ExportMenu/>
    </header>
    <dl class="stats">
      <div><dt>"Respondents"</dt><dd>{@people.with_commas()}</dd></div>
      <div>
        <dt>"Answers read"</dt>
        <dd>"{session.study.read_count()} of {session.study.answers.size}"</dd>
      </div>
      <div><dt>"Look-backs waiting"</dt><dd>{looking_back.waiting.with_commas()}</dd></div>
      <div><dt>"Complete counts"</dt><dd>"{@complete} of {session.standings.size}"</dd></div>
    </dl>
    <div class="desk">
      <div class="stack"><CountsTable people={@people} chosen={@chosen?.id}/><CurveChart/></div>
      <aside class="stack">
        if @chosen is some(theme) { <QuotationList theme={theme}/> }
      </aside>
    </div>
  </div>
}
