// Writes rows as a CSV file that a spreadsheet can open.
import csv
import ../importing/cells { byte_order_mark }

// A cell that looks like a formula gets an apostrophe before it.
internal fn guarded_csv(rows: [List<Text>]) -> Text {
  var sheet = csv.Writer.for_people(',')
  for row in rows { sheet.write_row(row) }
  marked(sheet.take_text())
}

// Every cell is written just as it is.
internal fn exact_csv(rows: [List<Text>]) -> Text {
  proved require every row in rows { row.size > 0 }
  claim csv.rows(result, ',') == rows

  var sheet = csv.Writer.for_programs(',')
  for at, row in rows {
    invariant csv.is_written_table(sheet.pending_text(), rows[..at], ',', false)

    spec before = sheet
    sheet.write_row(row)
    proof csv.written_table_grows(sheet.pending_text(), before.pending_text(), rows, at, before)
  }

  text = sheet.take_text()
  proof csv.written_table_reads_back(text, rows, ',', false)
  marked(text)
}

fn marked(text: Str) -> Text { "{byte_order_mark}{text}" }
