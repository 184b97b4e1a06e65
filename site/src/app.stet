import widgets/dialog
import widgets/tabs
import widgets/toasts
import ./desk
import ./keys
import ./saving
import ./views/case_file { CaseFile }
import ./views/index_panel { IndexPanel }
import ./views/links { Links }
import ./views/loading { IgnoredColumns, RefusedFile }
import ./views/masthead { Masthead }
import ./views/month_picker { MonthPicker }
import ./views/publishing { Bulletin, PublishButton }
import ./views/queue { Queue }
import ./views/report { Report }
import ./views/save_warning { SaveWarning }
import ./views/workbench { Workbench }

// Whichever handler asks for it, what's saved changes only by a step that the rules allow, or by
// starting over.
claim never uses Storage.set except [saving.save, saving.start_over]

// The two things that can't be undone each need a yes to their own question.
claim before saving.start_over(_) { dialog.confirm(accept: "Throw it away") returned true }

claim before saving.save(step) {
  step is none | some(:rule(_, _, _) | :load(_)) or dialog.confirm(accept: "Publish") returned true
}

view Page() {
  <div class="page" on.keydown={keys.press(event)}>
    <Masthead/>
    if saving.is_save_unreadable {
      <p class="alert warning" role="alert">
        "Your saved verdicts couldn't be read, so this is a new survey."
      </p>
    }
    <SaveWarning/>
    <IgnoredColumns/>
    <Toolbar/>
    <main>
      <tabs.Panel id="screens">
        match desk.screen {
          :cases => <Desk/>
          :links => <Links/>
          :report => <Report/>
          :workbench => <Workbench/>
        }
      </tabs.Panel>
    </main>
    <Bulletin/>
    <RefusedFile/>
    <dialog.ConfirmDialog/>
    <toasts.ToastList/>
  </div>
}

view Toolbar() {
  <div class="toolbar">
    <tabs.Tabs
      id="screens"
      aria-label="Screens"
      items={desk.Screen.all}
      selected={desk.screen}
      on.select={desk.show_screen(value)}
    >
      view label(screen) { {screen.label} }
    </tabs.Tabs>
    if desk.screen != :report { <MonthPicker/> }
  </div>
}

view Desk() {
  <div class="desk">
    <div class="cases">
      if desk.current is some(pair) {
        <Queue/>
        <CaseFile key={pair.item} pair={pair}/>
      } else {
        <NoCases/>
      }
    </div>
    <IndexPanel/>
  </div>
}

view NoCases() {
  <section class="sheet empty no-cases">
    <h2>"No cases in {desk.month_name}"</h2>
    <p>
      if desk.month.out_of_stock() == 0 {
        "No product was replaced, so every price was observed."
      } else {
        "No product was replaced, so every price was observed or carried forward."
      }
    </p>
    if desk.is_open { <PublishButton/> }
  </section>
}
