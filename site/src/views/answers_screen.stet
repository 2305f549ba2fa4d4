// Every answer, to search, open or remove.
import fields
import extra/data_table { DataTable }
import ../rules/answer { Answer, ThemeId }
import ../session
import ./parts { ThemeName }
import ./remove_answer { RemoveAnswerButton }

pub data Row { number: Int, respondent: Text, text: Text, themes: Text, status: Text }
pub Row is fields.Fields

fn themes_of(answer: Answer) -> List<ThemeId> {
  session.study.themes.keys().filter(id => answer.mentions(id))
}

fn status_of(answer: Answer) -> Text {
  if not answer.is_read() { return "Unread" }
  if session.study.themes.any((id, _) => answer.is_waiting(id)) { "Queued" } else { "Done" }
}

fn row_at(at: Int) -> Row {
  answer = session.study.answers[at]
  themes = themes_of(answer).map(id => session.study.themes[id].wording.name).join(", ")
  Row {
    number: at + 1,
    respondent: answer.respondent.label(),
    text: answer.text,
    themes,
    status: status_of(answer),
  }
}

pub view AnswersScreen() {
  live rows = List.filled_by(session.study.answers.size, at => row_at(at))
  live columns = [
    data_table.column("number", "No.", width: 64, searchable: false),
    data_table.column("respondent", "Respondent", width: 120),
    data_table.column("text", "Answer"),
    data_table.column("themes", "Themes", width: 260),
    data_table.column("status", "Status", filter: true, width: 90, searchable: false),
    data_table.actions_column("Remove"),
  ]
  live table = data_table.table(@rows, row => "{row.number}", @columns)

  <section class="paper stack">
    <h1>"All answers"</h1>
    <DataTable table={@table} label="Answers">
      view cell(row, field) {
        answer = session.study.answers.get(row.number - 1) else return
        match field {
          "number" => "{row.number.with_commas()}"
          "text" => <button
            class="plain verbatim"
            dir="auto"
            on.click={session.visit(row.number - 1)}
          >
            {row.text}
          </button>
          "themes" => <div class="row">
            for id in themes_of(answer) { <ThemeName id={id}/> }
          </div>
          "actions" => <RemoveAnswerButton at={row.number - 1}/>
          else => "{@table.cell_text(row, field)}"
        }
      }
    </DataTable>
  </section>
}
