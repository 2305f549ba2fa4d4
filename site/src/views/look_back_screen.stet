// The second pass: a yes or no for each answer that was read before a theme existed.
import icons { Icon }
import ../looking_back
import ../rules/answer { Answer }
import ../rules/passages { tokens }
import ../rules/tally { Standing }
import ../session
import ./answer_text { AnswerText }
import ./next_step { NextStep }
import ./parts { Byline, StepButton, ThemeName, hue }
import ./quotation_list { QuotationList }
import ./repeats_tick { RepeatsTick }

// This many answers after the first are shown in full, and can be ruled out together.
const skim_size = 5

pub view LookBackScreen() {
  <div class="desk">
    <div class="stack themed" style.--hue={looking_back.theme.map(it => hue(it.id))}>
      <RepeatsTick/>
      match (looking_back.theme, looking_back.queue.first()) {
        (some(theme), some(first)) => {
          <Question theme={theme} at={first.at} answer={session.study.answers[first.at]}/>
          <ComingUp/>
        }
        (some(theme), none) => <CaughtUp theme={theme}/>
        (none, _) => <NothingWaiting/>
      }
    </div>
    <aside class="stack">
      <Queues/>
      if looking_back.theme is some(theme) { <QuotationList theme={theme}/> }
    </aside>
  </div>
}

view Question(theme: Standing, at: Int, answer: Answer) {
  live shared = looking_back.clues.shared_words(answer.text)

  <article class="paper stack">
    <p class="eyebrow">"{theme.tally.waiting.with_commas()} to go, likeliest first"</p>
    <h1>"Is this about " <ThemeName id={theme.id}/> "?"</h1>
    if not theme.wording.note.is_empty() { <p class="muted">{theme.wording.note}</p> }
    <hr/>
    <Byline answer={answer}/>
    <AnswerText key={at} answer={answer} clues={looking_back.clues} offered={looking_back.passage}/>
    <p class="hint muted">
      <span class="shared">
        if @shared.is_empty() { "No shared words." } else { "Shared words: {@shared.join(", ")}." }
      </span>
      " Yes tags the marked passage. Click or drag to choose another."
    </p>
    if session.skips_repeats { <Repeats others={looking_back.repeats.size}/> }
    <footer class="row">
      <StepButton shortcut="N" on.press={looking_back.say_no()}>"No"</StepButton>
      <StepButton class="primary" shortcut="Y" on.press={looking_back.say_yes()}>"Yes"</StepButton>
    </footer>
  </article>
}

view Repeats(others: Int) {
  <p class="hint others" class.muted={others == 0}>
    match others {
      0 => "No other answer in this queue repeats it."
      1 => "1 other answer in this queue repeats it. Yes or No goes for that one too."
      else => "{others.with_commas()} other answers in this queue repeat it. Yes or No goes for them too."
    }
  </p>
}

view ComingUp() {
  live shown = looking_back.queue[..min(looking_back.queue.size, 1 + skim_size)].map(it => it.at)

  if @shown.size < 2 { return }
  <section class="paper stack">
    <h2 class="eyebrow">"Coming up"</h2>
    <ol class="coming">
      for at in @shown[1..] { <Skimmed text={session.study.answers[at].text}/> }
    </ol>
    <StepButton on.press={looking_back.rule_out(copy @shown)}>
      "No to all {@shown.size} shown"
    </StepButton>
  </section>
}

view Skimmed(text: Str) {
  <li class="verbatim" dir="auto">
    for place, token in tokens(text) key place {
      part = token.span.text_in(text)
      if looking_back.clues.has(part) { <b>{part}</b> } else { {part} }
    }
  </li>
}

view CaughtUp(theme: Standing) {
  live people = theme.tally.respondents.with_noun("respondent", "respondents")

  <article class="paper stack milestone">
    <Icon name={icons.circle_check_big}/>
    <h1><ThemeName id={theme.id}/> " has caught up"</h1>
    <p>
      if theme.tally.is_complete() {
        "Its count is complete, at {@people}."
      } else {
        "It has {@people} so far, with {theme.tally.unread.with_noun("answer", "answers")} still to read."
      }
    </p>
    <NextStep/>
  </article>
}

view NothingWaiting() {
  <article class="paper stack milestone">
    <Icon name={icons.history}/>
    <h1>"Nothing to look back at"</h1>
    <p>"When you add or split a theme, the answers that you've already read will queue up here."</p>
    <NextStep/>
  </article>
}

view Queues() {
  <section class="paper stack queues">
    <h2>"Queues"</h2>
    for standing in looking_back.behind {
      <button
        class="ghost"
        aria-pressed={standing.id == looking_back.theme?.id}
        on.click={session.show(:look_back, theme: standing.id)}
      >
        <ThemeName id={standing.id}/>
        <span class="muted">" {standing.tally.waiting.with_commas()} to check"</span>
      </button>
    }
    <p class="muted">
      if looking_back.behind.is_empty() {
        "They're all empty."
      } else {
        "You read these answers before their theme took its present form. Its count stays incomplete until each has had a yes or a no."
      }
    </p>
  </section>
}
