// The survey's months, of which those that have begun can be looked at.
import icons { Icon }
import ../desk
import ../words

pub view MonthPicker() {
  <div
    class="segmented months"
    class.dated={not desk.catalog.is_built_in}
    role="group"
    aria-label="Month"
  >
    for at, month in desk.catalog.months key at {
      is_published = at < desk.survey.published
      <button
        aria-label={desk.catalog.month_name(at)}
        aria-description={if is_published { "Published" }}
        aria-pressed={at == desk.month_at}
        disabled={at > desk.newest_at}
        on.click={desk.show_month(at)}
      >
        if is_published { <Icon name={icons.lock} class="lock"/> }
        {words.month_name(month).first_bytes(3)}
        if not desk.catalog.is_built_in { <span class="year">" {month.year}"</span> }
      </button>
    }
  </div>
}
