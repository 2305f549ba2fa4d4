import site
import widgets/dialog
import widgets/tabs
import widgets/toasts
import widgets/tooltips
import ./commands
import ./downloads
import ./rules/exporting/formulas
import ./rules/exporting/quotations_file
import ./session
import ./views/answers_screen { AnswersScreen }
import ./views/findings_screen { FindingsScreen }
import ./views/look_back_screen { LookBackScreen }
import ./views/read_screen { ReadScreen }
import ./views/study_menu { StorageWarning }
import ./views/theme_menu { ThemeDialog }
import ./views/top_bar { TopBar }
import ./views/welcome { Welcome }

const config = site.Config { base: "./" }

// The answers stay in the browser.
claim never uses network

// The study is stored in just one place, so nothing can go round its care for other tabs' work.
claim never uses Storage.set except [session.save]

// A quotations file that a spreadsheet could run isn't made until she has agreed to it.
claim before quotations_file.quotations_csv(study, scope) {
  formulas.needs_formula_warning(study, scope) returned false or dialog.confirm returned true
}

// No download is lost for having a name that's too long for a device.
claim before Files.from_bytes(name, _, _) { name.size <= 230 }
claim never uses Files.download except [downloads.download]

view Page() {
  <div on.keydown={commands.press(event)}>
    <TopBar/>
    <main>
      <StorageWarning/>
      if session.study.answers.is_empty() { <Welcome/> } else { <Screens/> }
    </main>
    <ThemeDialog/>
    <dialog.ConfirmDialog/>
    <toasts.ToastList/>
    <tooltips.Tooltips/>
  </div>
}

view Screens() {
  <tabs.Panel id="screens">
    match session.place.screen {
      :read => <ReadScreen/>
      :look_back => <LookBackScreen/>
      :findings => <FindingsScreen/>
      :answers => <AnswersScreen/>
    }
  </tabs.Panel>
}
