// Her choice of what each column of a table is for.
import ../rules/importing/choices { Columns, Tick, Who }
import ../rules/importing/offer { last_choices, offered_columns }
import ../rules/importing/sheet { Sheet }
import ../session

const each_row = "Each row is a different person"

// The columns are as they're offered until she changes one. Her choice then stands whenever the
// headers are those that she chose from.
pub helper column_choice(sheet: Sheet) {
  var chosen: (List<Text>, Columns)? = none

  live last = last_choices(session.study, sheet)

  pub live columns = match @chosen {
    some((headers, hers)) if headers == sheet.headers => hers
    else => offered_columns(sheet, @last)
  }

  // Who answered last time, if that isn't what's chosen now.
  pub live displaced: Who? = if @columns.who_in(sheet) != @last.who { @last.who } else { none }

  pub fn choose(columns: Columns) { @chosen = (sheet.headers, columns) }
}

pub view ColumnPicker(headers: [Text], choice: column_choice) {
  <label>
    "Who answered"
    <select
      value={choice.columns.respondent}
      on.change={choice.choose(Columns { ..choice.columns, respondent: value })}
    >
      <option value="">{each_row}</option>
      for column, header in headers key column { <option value={column}>{header}</option> }
    </select>
  </label>
  if choice.displaced is some(last) {
    name: Text = if last is :header(header) { header } else { each_row }
    <p class="alert warning" role="alert">
      "Last time, “Who answered” was “{name}”. With another choice, people who are already in the study may be counted twice."
    </p>
  }
  <TickList tick={:coded} headers={headers} choice={choice}/>
  <TickList tick={:compared} headers={headers} choice={choice}/>
}

// A box for each column but the one that says who answered.
view TickList(tick: Tick, headers: [Text], choice: column_choice) {
  columns = choice.columns

  <fieldset>
    <legend>
      if tick == :coded { "Columns to code" } else { "Columns to compare by" }
    </legend>
    for column, header in headers if column != columns.respondent key column {
      <label>
        <input
          type="checkbox"
          aria-label={if tick == :compared { "Compare by {header}" } else { none }}
          checked={columns.use_of(column) == tick}
          on.change={choice.choose(
            choice.columns.with_tick(column, if checked { tick } else { :unused })
          )}
        />
        {header}
      </label>
    }
  </fieldset>
}
