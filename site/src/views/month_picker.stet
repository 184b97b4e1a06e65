// The survey's months, of which those that have begun can be looked at.
import icons { Icon }
import ../basket/basket
import ../desk

pub view MonthPicker() {
  <div class="segmented months" role="group" aria-label="Month">
    for at, name in basket.month_names key at {
      is_published = at < desk.survey.published
      <button
        aria-label={name}
        aria-description={if is_published { "Published" }}
        aria-pressed={at == desk.month_at}
        disabled={at > desk.newest_at}
        on.click={desk.show_month(at)}
      >
        if is_published { <Icon name={icons.lock} class="lock"/> }
        {name.first_bytes(3)}
      </button>
    }
  </div>
}
