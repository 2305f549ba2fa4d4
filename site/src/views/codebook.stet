// The themes so far, as buttons that tag the selection, and a field to find or invent one.
import icons { Icon }
import text_search
import unicode
import widgets/combobox
import ../reading
import ../rules/answer { ThemeId }
import ../rules/tally { Standing }
import ../session
import ./parts { Count, StepButton, hue }
import ./theme_menu { ThemeMenu }

type Choice = existing(ThemeId, Text) | invent(Text) | invent_untagged(Text)

pub view Codebook() {
  <section class="paper stack" aria-label="Themes">
    <header class="row">
      <h2>"Themes"</h2>
      <span class="eyebrow end">"Respondents"</span>
    </header>
    <ThemeField/>
    if session.standings.is_empty() {
      <p class="muted">
        "There are none yet. When an answer says something worth counting, name it here."
      </p>
    } else {
      <ul>
        for place, standing in session.standings {
          <ThemeRow
            standing={standing}
            shortcut={if place < reading.numbered_themes { "{place + 1}" } else { "" }}
          />
        }
      </ul>
    }
    if session.standings.any(standing => not standing.tally.is_complete()) {
      <small class="muted">"A + marks a count that's incomplete."</small>
    }
  </section>
}

view ThemeRow(standing: Standing, shortcut: Str) {
  <li class="themed" style.--hue={hue(standing.id)}>
    <StepButton
      class="plain theme"
      class.mentioned={reading.answer?.mentions(standing.id) else false}
      aria-label="Tag as {standing.wording.name}"
      aria-pressed={reading.is_tagged(standing.id)}
      disabled={reading.at is none}
      on.press={reading.toggle(standing.id)}
    >
      <span class="key">{shortcut}</span>
      <span class="name">{standing.wording.name}<small>{standing.wording.note}</small></span>
    </StepButton>
    <Count tally={standing.tally}/>
    <ThemeMenu theme={standing}/>
  </li>
}

// Enter takes the first, which is always a theme of just the name that she typed.
fn choices_for(typed: Str) -> List<Choice> {
  name = unicode.trim(typed)
  if name.is_empty() { return [] }
  same = session.study.theme_named(name)
  matches =
    session.standings.filter(it => it.id == same or text_search.contains(it.wording.name, name))
  var choices =
    matches.sorted_by(it => it.id != same).map(it => Choice.existing(it.id, it.wording.name))
  if same is none {
    has_passage = reading.at is not none
    choices.insert(0, if has_passage { :invent(name) } else { :invent_untagged(name) })
    if has_passage { choices.push(:invent_untagged(name)) }
  }

  choices
}

view ThemeField() {
  var typed = ""

  fn pick(choice: Choice) {
    match choice {
      :existing(id, _) => if not reading.is_tagged(id) { reading.toggle(id) }
      :invent(name) => reading.invent(name, tags_passage: true)
      :invent_untagged(name) => reading.invent(name, tags_passage: false)
    }

    @typed = ""
    Window.focus("answer")
  }

  <combobox.Combobox
    id="theme-field"
    aria-label="Invent or find a theme"
    placeholder="Invent or find a theme…"
    text={@typed}
    options={choices_for(@typed)}
    mode={:auto_highlight}
    on.input={@typed = value}
    on.pick={pick(value)}
  >
    view row(choice) {
      match choice {
        :existing(_, name) => { <Icon name={icons.tag}/>{name} }
        :invent(name) => { <Icon name={icons.plus}/>"New theme “{name}”" }
        :invent_untagged(_) => {
          <Icon name={icons.list_plus}/>"Add it without tagging anything"
        }
      }
    }
  </combobox.Combobox>
}
