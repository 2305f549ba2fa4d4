// The passages that support one theme.
import browser
import icons { Icon }
import widgets/toasts
import ../rules/answer { ThemeId }
import ../rules/quotations { Quotation, quotations_for }
import ../rules/scope { Scope, question_label }
import ../rules/tally { Standing }
import ../session
import ./parts { ThemeName, hue }

// A longer list is drawn as it's scrolled, or each choice on Findings would wait for it.
const most_drawn_at_once = 200

pub fn show_quotations(theme: ThemeId) {
  session.show(:findings, theme: theme)
  Window.scroll_into_view("quotations")
}

// `theme` is how it stands in the whole study, since looking back isn't narrowed.
pub view QuotationList(theme: Standing, scope: Scope = Scope {}, shows_questions: Bool = false) {
  live found = quotations_for(session.study.answers, theme.id)
    .filter(it => scope.has(session.study.answers[it.at], session.study))

  fn question_of(quotation: Quotation) -> Text? {
    if not shows_questions { return none }
    question_label(try session.study.answers.get(quotation.at)?.question)
  }

  <section id="quotations" tabindex="-1" class="paper stack themed" style.--hue={hue(theme.id)}>
    <h2>{@found.size.with_noun("quotation", "quotations")}</h2>
    <p>
      <ThemeName id={theme.id}/>
      if not scope.is_whole() {
        <span class="muted chosen">" {scope.labels().join(", ")}"</span>
      }
    </p>
    if @found.is_empty() {
      <p class="muted">
        "Nothing{if scope.is_whole() { "" } else { " in view" }} has been tagged with this theme."
      </p>
    }
    <ul key={(theme.id, copy scope)}>
      if @found.size <= most_drawn_at_once {
        for it in @found key (it.at, it.span) { <Quote quotation={it} question={question_of(it)}/> }
      } else {
        for it in @found key (it.at, it.span) row_height 105 {
          <Quote quotation={it} question={question_of(it)}/>
        }
      }
    </ul>
    if theme.tally.waiting > 0 and session.place.screen != :look_back {
      <button on.click={session.show(:look_back, theme: theme.id)}>
        <Icon name={icons.history}/>
        "Look for more in {theme.tally.waiting.with_noun("earlier answer", "earlier answers")}"
        if not scope.is_whole() { ", in the whole study" }
      </button>
    }
  </section>
}

view Quote(quotation: Quotation, question: Text?) {
  claim before Clipboard.write(copied) { copied == quotation.text }

  live who = quotation.respondent.label()

  <li>
    if question is some(asked) { <p class="hint muted question">{asked}</p> }
    <blockquote class="verbatim" dir="auto">{quotation.text}</blockquote>
    <div class="row hint">
      <span class="muted">{@who}</span>
      <button
        class="link end"
        aria-label="See {@who}'s whole answer"
        on.click={session.visit(quotation.at)}
      >
        "Whole answer"
      </button>
      <button class="link" aria-label="Copy {@who}'s words" on.click={copy_words(quotation.text)}>
        "Copy"
      </button>
    </div>
  </li>
}

action copy_words(text: Text) {
  queue if running

  if await Clipboard.write(text) {
    toasts.show("Copied.", kind: :success)
  } else {
    toasts.show("This browser wouldn't copy it.", kind: :error)
  }
}
