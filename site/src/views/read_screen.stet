// The first pass: one answer at a time, beside the themes so far.
import icons { Icon }
import ../looking_back
import ../reading
import ../rules/answer { Answer }
import ../session
import ./answer_text { AnswerText }
import ./codebook { Codebook }
import ./curve_chart { CurveChart }
import ./next_step { NextStep }
import ./parts { Byline, StepButton, ThemeName }
import ./remove_answer { RemoveAnswerButton }
import ./repeats_tick { RepeatsTick }

pub view ReadScreen() {
  <div class="desk">
    <div class="stack in-hand">
      <RepeatsTick/>
      if reading.at is some(at) {
        <AnswerCard at={at} answer={session.study.answers[at]}/>
        <Tags at={at} answer={session.study.answers[at]}/>
        <Reminder/>
      } else {
        <AllRead/>
      }
    </div>
    <aside class="stack"><Codebook/><CurveChart is_small/></aside>
  </div>
}

view AnswerCard(at: Int, answer: Answer) {
  live total = session.study.answers.size
  live unconsidered = session.study.themes.keys().filter(id => answer.is_waiting(id))

  <article class="paper stack">
    <header class="row">
      <h1 class="eyebrow">"Answer {(at + 1).with_commas()} of {@total.with_commas()}"</h1>
      if answer.is_read() { <span class="badge">"Already read"</span> }
      <progress
        class="end"
        aria-label="Answers read"
        value={session.study.read_count()}
        max={@total}
      ></progress>
      <RemoveAnswerButton at={at}/>
    </header>
    <Byline answer={answer}/>
    <AnswerText key={at} answer={answer}/>
    <p class="hint muted">
      if session.selection is none {
        "Click a sentence or drag across words, then pick a theme. With nothing selected, it tags the whole answer."
      } else {
        "Pick a theme for this passage, or invent one. "
        <button class="link" on.click={session.select(none)}>"Clear the selection"</button>
      }
    </p>
    if not @unconsidered.is_empty() {
      <p class="row hint unconsidered">
        "Still queued for"
        for id in @unconsidered { <ThemeName id={id}/> }
      </p>
    }
    <footer class="row">
      <BackButton/>
      <StepButton class="primary end" shortcut="D" on.press={reading.finish()}>
        if answer.is_read() { "Carry on reading" } else { "Done, next answer" }
      </StepButton>
    </footer>
  </article>
}

view Tags(at: Int, answer: Answer) {
  if answer.tags.is_empty() { return }
  <section class="paper stack">
    <h2 class="eyebrow">"Tagged in this answer"</h2>
    <ul class="tags">
      for tag in answer.tags key tag {
        name = session.study.themes.get(tag.theme)?.wording.name else continue
        <li>
          <p><ThemeName id={tag.theme}/><q class="verbatim">{tag.span.text_in(answer.text)}</q></p>
          <StepButton
            class="ghost icon small"
            aria-label="Remove this {name} tag"
            on.press={session.apply(:untag(at, tag))}
          >
            <Icon name={icons.x}/>
          </StepButton>
        </li>
      }
    </ul>
  </section>
}

view Reminder() {
  newest = looking_back.behind.last() else return

  <div class="row reminder">
    <p>
      <ThemeName id={newest.id}/>
      " has {newest.tally.waiting.with_noun("earlier answer", "earlier answers")} waiting for a yes or no."
    </p>
    <button class="end" on.click={session.show(:look_back, theme: newest.id)}>
      <Icon name={icons.history}/>"Look back now"
    </button>
  </div>
}

view BackButton() {
  <button class="ghost" disabled={reading.previous is none} on.click={reading.go_back()}>
    <Icon name={icons.arrow_left}/>"Previous"
  </button>
}

view AllRead() {
  <article class="paper stack milestone">
    <Icon name={icons.book_open_check}/>
    <h1>"Every answer has been read"</h1>
    <div class="row"><BackButton/><NextStep/></div>
  </article>
}
