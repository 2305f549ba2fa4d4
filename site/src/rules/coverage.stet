// Where each answer stands on one theme, in runs that can be drawn as a strip.
import ./answer { Answer, ThemeId }

pub table Cover | label: Str {
  tagged        | "Tagged"
  ruled_out     | "Ruled out"
  waiting       | "To look back at"
  unread        | "Unread"
}

pub data Run { key start: Int, size: Int, cover: Cover }

fn cover_of(answer: Answer, theme: ThemeId) -> Cover {
  if answer.mentions(theme) { return :tagged }
  if answer.is_considered(theme) { return :ruled_out }
  if answer.is_read() { :waiting } else { :unread }
}

pub fn runs(answers: [Answer], theme: ThemeId) -> List<Run> {
  var found = List<Run>()
  for at, answer in answers {
    cover = cover_of(answer, theme)
    if edit found.last() is some(last) and last.cover == cover {
      last.size += 1
    } else {
      found.push(Run { start: at, size: 1, cover })
    }
  }

  found
}
