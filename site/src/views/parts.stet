// Small pieces that several screens share.
import ../rules/answer { Answer, ThemeId }
import ../rules/tally { Tally }
import ../session

// Stepping round the color wheel by the golden angle keeps neighbors far apart.
pub fn hue(theme: ThemeId) -> Int { (85 + Int(theme) % 360 * 137) % 360 }

pub view ThemeName(id: ThemeId) {
  <span class="theme-name themed" style.--hue={hue(id)}>
    {session.study.themes.get(id)?.wording.name else ""}
  </span>
}

pub view Count(tally: Tally) {
  <span class="count">
    {tally.respondents.with_commas()}
    if not tally.is_complete() { <span role="img" aria-label="or more, incomplete">"+"</span> }
  </span>
}

// A button that ignores the second click of a double click, which would otherwise take back a tag
// or decide an answer that nobody has looked at. It shows its key, if it has one.
pub view StepButton(shortcut: Str? = none, on.press, children: view(), ...button) {
  <button aria-keyshortcuts={shortcut} on.click={if event.click_count < 2 { on.press() }} ...>
    children()
    if shortcut is some(letter) { <kbd aria-hidden="true">{letter}</kbd> }
  </button>
}

pub view Byline(answer: Answer) {
  <p class="byline muted">
    <strong>{answer.respondent.label()}</strong>
    if not answer.question.is_empty() { " · {answer.question}" }
  </p>
}
