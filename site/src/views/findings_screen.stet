// What the study has found so far, and how far it can be trusted.
import ../narrowing
import ../rules/scope { questions }
import ../rules/tally { ranked }
import ../session
import ./comparison_table { ComparisonTable }
import ./counts_table { CountsTable }
import ./curve_chart { CurveChart }
import ./export_menu { ExportMenu }
import ./quotation_list { QuotationList }
import ./scope_bar { ScopeBar }

pub view FindingsScreen() {
  live is_empty = narrowing.answers.is_empty()
  live has_several_questions = questions(session.study).size > 1
  live chosen = match session.standings.first_where(it => it.id == session.place.theme) {
    some(standing) => some(standing)
    none => session.standings.first_where(it => it.id == @leader)
  }

  live leader = ranked(narrowing.standings).first()?.id

  <div class="stack findings">
    <header class="row">
      <h1>{session.study.title}</h1>
      <ExportMenu/>
    </header>
    <ScopeBar/>
    if @is_empty {
      <p class="alert" role="status">"No answers are in view. Choose another question or group."</p>
    } else {
      <Figures/>
      if narrowing.basis is some(basis) and narrowing.compared is some(compared) {
        <ComparisonTable key={basis} basis={basis} compared={compared}/>
      }
    }
    <div class="desk">
      <div class="stack">
        if not @is_empty { <CountsTable chosen={@chosen?.id}/> }
        <CurveChart is_beside_a_part={not narrowing.scope.is_whole()}/>
      </div>
      <aside class="stack">
        if not @is_empty and @chosen is some(theme) {
          <QuotationList
            theme={theme}
            scope={narrowing.scope}
            shows_questions={@has_several_questions}
          />
        }
      </aside>
    </div>
  </div>
}

view Figures() {
  live read = narrowing.answers.count(answer => answer.is_read())
  live waiting = narrowing.standings.sum(it => it.tally.waiting)
  live complete = narrowing.standings.count(it => it.tally.is_complete())

  <dl class="stats">
    <div><dt>"Respondents"</dt><dd>{narrowing.people.with_commas()}</dd></div>
    <div>
      <dt>"Answers read"</dt>
      <dd>"{@read.with_commas()} of {narrowing.answers.size.with_commas()}"</dd>
    </div>
    <div><dt>"Look-backs waiting"</dt><dd>{@waiting.with_commas()}</dd></div>
    <div>
      <dt>"Complete counts"</dt>
      <dd>"{@complete.with_commas()} of {narrowing.standings.size.with_commas()}"</dd>
    </div>
  </dl>
}
