// What a download is called.
import ../comparison { Basis }
import ../scope { Scope, question_label, with_choices }
import ../study { Study }

// A device allows 255 bytes, and the browser adds a few. A download with a longer name is lost.
const longest_file_name = 230

// It says what was chosen. If that won't fit, the longest parts are cut short.
pub fn file_name(study: Study, scope: Scope, ending: Str, by: Basis? = none) -> Text {
  require ending.size <= longest_file_name
  claim result.size <= longest_file_name

  for longest in reverse 0..=longest_file_name {
    var labels = scope.groups.map(it => "{cut(it.column, longest)} {cut(it.value, longest)}")
    if scope.question is some(asked) { labels.insert(0, cut(question_label(asked), longest)) }
    if by is some(basis) { labels.push("by {cut(basis.label(), longest)}") }
    name = "{with_choices(cut(study.title, longest), labels)} {ending}"
    if name.size <= longest_file_name { return name.trim() }
  }

  // So many groups were chosen that there's no room even for the commas between them.
  ending
}

fn cut(text: Str, longest: Int) -> Text {
  if text.size <= longest { text } else { "{text.first_bytes(longest)}…" }
}
