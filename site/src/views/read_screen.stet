// The first pass: one answer at a time, beside the themes so far.
import icons { Icon }
import ../reading
import ../rules/answer { Answer }
import ../session
import ./parts { Byline, KeyButton }

pub view ReadScreen() {
  <div class="desk">
    <div class="stack">
      if reading.at is some(at) {
        <AnswerCard at={at} answer={session.study.answers[at]}/>
      } else {
        <AllRead/>
      }
    </div>
  </div>
}

view AnswerCard(at: Int, answer: Answer) {
  live total = session.study.answers.size

  <article class="paper stack">
    <header class="row">
      <h1 class="eyebrow">"Answer {at + 1} of {@total}"</h1>
      if answer.is_read() { <span class="badge">"Already read"</span> }
      <progress
        class="end"
        aria-label="Answers read"
        value={session.study.read_count()}
        max={@total}
      ></progress>
    </header>
    <Byline answer={answer}/>
    <p id="answer" class="verbatim">{answer.text}</p>
    <footer class="row">
      <BackButton/>
      <KeyButton class="primary end" shortcut="D" on.press={reading.finish()}>
        if answer.is_read() { "Carry on reading" } else { "Done, next answer" }
      </KeyButton>
    </footer>
  </article>
}

view BackButton() {
  <button class="ghost" disabled={reading.previous is none} on.click={reading.go_back()}>
    <Icon name={icons.arrow_left}/>"Previous"
  </button>
}

view AllRead() {
  <article class="paper stack">
    <h1>"Every answer has been read"</h1>
    <footer class="row"><BackButton/></footer>
  </article>
}
