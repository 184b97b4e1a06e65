import widgets/dialog
import ./desk
import ./views/case_file { CaseFile }
import ./views/index_panel { IndexPanel }
import ./views/month_picker { MonthPicker }
import ./views/publishing { Bulletin }
import ./views/queue { Queue }

view Page() {
  <div class="page">
    <header class="masthead">
      <hgroup>
        <h1>"Comparable " <em>"or"</em> " different?"</h1>
        <p>
          "A shop dropped a product that Mexico's price survey follows. You decide how much of "
          "the substitute's price is inflation."
        </p>
      </hgroup>
    </header>
    <div class="toolbar"><MonthPicker/></div>
    <main><Desk/></main>
    <Bulletin/>
    <dialog.ConfirmDialog/>
  </div>
}

view Desk() {
  <div class="desk">
    <div class="cases">
      <Queue/>
      if desk.current is some(pair) { <CaseFile key={pair.item} pair={pair}/> }
    </div>
    <IndexPanel/>
  </div>
}
