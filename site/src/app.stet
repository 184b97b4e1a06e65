import icons { Icon }
import widgets/dialog
import widgets/tabs
import widgets/toasts
import ./desk
import ./views/case_file { CaseFile }
import ./views/index_panel { IndexPanel }
import ./views/links { Links }
import ./views/month_picker { MonthPicker }
import ./views/publishing { Bulletin }
import ./views/queue { Queue }
import ./views/report { Report }
import ./views/workbench { Workbench }

view Page() {
  <div class="page">
    <header class="masthead">
      <hgroup>
        <h1>"Comparable " <em>"or"</em> " different?"</h1>
        <p>
          "A shop dropped a product that Mexico's price survey follows. You decide how much of "
          "the substitute's price is inflation."
        </p>
      </hgroup>
      <button class="ghost" on.click={start_over()}>
        <Icon name={icons.rotate_ccw}/>"Start over"
      </button>
    </header>
    if desk.is_save_unreadable {
      <p class="alert warning" role="alert">
        "Your saved verdicts couldn't be read, so this is a new survey."
      </p>
    }
    <Toolbar/>
    <main>
      <tabs.Panel id="screens">
        match desk.screen {
          :cases => <Desk/>
          :links => <Links/>
          :report => <Report/>
          :workbench => <Workbench/>
        }
      </tabs.Panel>
    </main>
    <Bulletin/>
    <dialog.ConfirmDialog/>
    <toasts.ToastList/>
  </div>
}

action start_over() {
  skip if running

  is_sure = await dialog.confirm(
    "Throw this survey away?",
    detail: "All of your verdicts and published months will go, and January will begin afresh.",
    accept: "Throw it away",
    is_destructive: true,
  )
  if is_sure { desk.start_over() }
}

view Toolbar() {
  <div class="toolbar">
    <tabs.Tabs
      id="screens"
      aria-label="Screens"
      items={desk.Screen.all}
      selected={desk.screen}
      on.select={desk.show_screen(value)}
    >
      view label(screen) { {screen.label} }
    </tabs.Tabs>
    if desk.screen != :report { <MonthPicker/> }
  </div>
}

view Desk() {
  <div class="desk">
    <div class="cases">
      <Queue/>
      if desk.current is some(pair) { <CaseFile key={pair.item} pair={pair}/> }
    </div>
    <IndexPanel/>
  </div>
}
