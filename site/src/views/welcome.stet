// The first screen, for someone who has no study yet.
import icons { Icon }
import ../rules/sample { sample }
import ../rules/study { Batch, Study }
import ../session
import ./import_form { ImportForm }
import ./study_menu { OpenProjectButton }

pub view Welcome() {
  <div class="welcome">
    <div class="stack pitch">
      <h1>"You found a new theme at answer 18. " <em>"What about the first 17?"</em></h1>
      <p class="lead">
        "Tag open survey answers with themes that you invent as you read. "
        "Second Pass remembers what you read before each theme existed, and brings it back for a quick yes or no."
      </p>
      <Illustration/>
      <div class="row">
        <button class="primary" on.click={session.open(sample())}>
          "Try it on a sample survey"<Icon name={icons.arrow_right}/>
        </button>
        <OpenProjectButton/>
      </div>
    </div>
    <NewStudy/>
  </div>
}

view NewStudy() {
  var title = ""
  var pasted = ""

  fn start(batch: Batch) {
    var fresh = Study(if @title.is_blank() { "Untitled survey" } else { @title.trim() })
    fresh.add(batch)
    session.open(fresh)
  }

  <section class="paper stack">
    <h2>"Start with your own answers"</h2>
    <p class="muted">"They stay in this browser, and aren't sent anywhere."</p>
    <ImportForm verb="Start reading" pasted={edit @pasted} on.add={start(value)}>
      <label>"Name of the survey" <input placeholder="Untitled survey" value={edit @title}/></label>
    </ImportForm>
  </section>
}

view Illustration() {
  <figure class="paper stack">
    <p class="verbatim">
      <mark class="themed early">"It's always late"</mark>
      ", and "
      <mark class="themed missed">"there's no shelter at my stop"</mark>
      ". I stand in the rain and arrive soaked."
    </p>
    <figcaption class="muted">
      <Icon name={icons.history}/>
      " You read this before " <strong>"Waiting at the stop"</strong> " existed. Does it belong?"
    </figcaption>
  </figure>
}
