// Loading the analyst's own fieldwork from a file.
import browser
import icons { Icon }
import uploads
import widgets/dialog
import widgets/toasts
import ../desk
import ../fieldwork/example
import ../fieldwork/lines { max_bytes }
import ../fieldwork/problems { Problem, Refusal }
import ../fieldwork/reading { Reading }
import ./long_text { LongText }
import ./throwing_away { may_throw_away }

var refused: Refusal? = none

// This isn't a toast, since the next file has to take it away.
var ignored_notice: Text? = none

action load(file: File) {
  queue if running

  // One byte over the limit is enough to refuse it by.
  bytes = await Files.read_bytes(Files.slice(file, 0, max_bytes + 1)) else {
    @refused = problems.refusal([Problem { reason: "The file couldn't be read. Choose it again." }])
    return
  }

  Reading { fieldwork, ignored } = reading.read(bytes, loaded: desk.loaded()) catch refusal {
    @refused = refusal
    return
  }

  is_loaded = if desk.catalog.is_built_in and desk.has_verdicts {
    await may_throw_away("your fieldwork will take this survey's place")
      and desk.start_over(fieldwork)
  } else {
    desk.load(fieldwork)
  }

  if not is_loaded { return }
  toasts.show("Loaded {Files.name(file)}.", kind: :success)
  @ignored_notice = notice_of(ignored, Files.name(file))
}

const max_named = 10

fn notice_of(ignored: [Text], file_name: Str) -> Text? {
  if ignored.is_empty() { return none }
  count = ignored.size.with_noun("column", "columns")
  named = ignored[..min(ignored.size, max_named)].join(", ")
  rest = if ignored.size > max_named {
    " and {(ignored.size - max_named).with_commas()} more"
  } else {
    ""
  }

  "{count} of {file_name} {if ignored.size == 1 { "was" } else { "were" }} ignored: {named}{rest}."
}

pub view IgnoredColumns() {
  notice = @ignored_notice else return

  <div class="alert warning ignored" role="alert">
    <p>{notice}</p>
    <button class="small" on.click={dismiss_notice()}>"Dismiss"</button>
  </div>
}

fn dismiss_notice() {
  @ignored_notice = none
  Window.focus("title")
}

pub view FileButtons() {
  <uploads.FileButton
    class="ghost"
    accept=".csv,text/csv"
    multiple={false}
    on.files={for file in value { load(file) }}
  >
    <Icon name={icons.upload}/>"Load fieldwork"
  </uploads.FileButton>
  <button
    class="ghost"
    on.click={Files.download(File([example.as_csv()], "fieldwork-example.csv"))}
  >
    <Icon name={icons.file_spreadsheet}/>"Example file"
  </button>
}

pub view RefusedFile() {
  refusal = @refused else return

  <dialog.Dialog class="refused" aria-labelledby="refused-title" on.close={@refused = none}>
    <h2 id="refused-title" tabindex="-1" autofocus>"That file was refused"</h2>
    <p>"None of it was loaded, and your survey is as it was."</p>
    <ul>
      for at, problem in refusal.problems key at { <li><LongText text={problem.written()}/></li> }
    </ul>
    if refusal.has_more { <p>"There are more problems than these."</p> }
    <footer><button class="primary" on.click={@refused = none}>"Close"</button></footer>
  </dialog.Dialog>
}
