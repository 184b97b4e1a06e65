// Says that the screen is ahead of what's saved, for as long as it is.
import ../saving

pub view SaveWarning() {
  if saving.is_unsaved {
    <p class="alert warning" role="alert">
      "Your latest work couldn't be saved in this browser. Closing or reloading this tab will "
      "undo it, even if it's a month that you've published."
    </p>
  }
}
