import site
import widgets/toasts
import widgets/tooltips
import ./commands
import ./session
import ./views/read_screen { ReadScreen }
import ./views/top_bar { TopBar }
import ./views/welcome { Welcome }

const config = site.Config { base: "./" }

view Page() {
  <div on.keydown={commands.press(event)}>
    <TopBar/>
    <main>
      if session.study.answers.is_empty() { <Welcome/> } else { <ReadScreen/> }
    </main>
    <toasts.ToastList/>
    <tooltips.Tooltips/>
  </div>
}
