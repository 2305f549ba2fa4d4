import site
import widgets/dialog
import widgets/tabs
import widgets/toasts
import widgets/tooltips
import ./commands
import ./session
import ./views/answers_screen { AnswersScreen }
import ./views/findings_screen { FindingsScreen }
import ./views/look_back_screen { LookBackScreen }
import ./views/read_screen { ReadScreen }
import ./views/study_menu { StorageWarning }
import ./views/theme_menu { ThemeDialog }
import ./views/top_bar { TopBar }
import ./views/welcome { Welcome }

const config = site.Config { base: "./" }

view Page() {
  <div on.keydown={commands.press(event)}>
    <TopBar/>
    <main>
      <StorageWarning/>
      if session.study.answers.is_empty() { <Welcome/> } else { <Screens/> }
    </main>
    <ThemeDialog/>
    <dialog.ConfirmDialog/>
    <toasts.ToastList/>
    <tooltips.Tooltips/>
  </div>
}

view Screens() {
  <tabs.Panel id="screens">
    match session.place.screen {
      :read => <ReadScreen/>
      :look_back => <LookBackScreen/>
      :findings => <FindingsScreen/>
      :answers => <AnswersScreen/>
    }
  </tabs.Panel>
}
