// Saving everything to a file, reading it back, and starting again.
import browser
import icons { Icon }
import json
import uploads
import widgets/dialog
import widgets/toasts
import ../dates { current_session }
import ../rules/saved_data { read_household }
import ../screens
import ../state
import ./welcome { hide_welcome }

pub view Backup() {
  <section class="sheet settings">
    <h3>"Your data"</h3>
    <p class="muted">
      "It's all kept in this browser, and nothing is sent anywhere. To keep it safe, or to move it to another device, save a copy."
    </p>
    <div class="row">
      <button on.click={Files.download(File([json.encode(state.home)], "lunch-boxes.json"))}>
        <Icon name={icons.download}/>"Save a copy"
      </button>
      <uploads.FileButton
        accept=".json,application/json"
        multiple={false}
        on.files={for file in value { restore(file) }}
      >
        <Icon name={icons.upload}/>"Open a copy"
      </uploads.FileButton>
      <button class="ghost" on.click={start_afresh()}>"Start afresh"</button>
    </div>
  </section>
}

action restore(file: File) {
  skip if running

  text = (await Files.read_text(file)) else ""
  restored = read_household(text)
    else return toasts.show("That file isn't a copy that this page saved.", kind: :error)

  detail =
    "The copy's children, dishes, boxes and stock will take the place of those that are here."
  if await dialog.confirm(
    "Open this copy?",
    detail: detail,
    accept: "Replace",
    is_destructive: true,
  ) {
    state.change(home => home = copy restored)
    hide_welcome()
    toasts.show("The copy is open.", kind: :success)
  }
}

// It asks first, unless there's nothing but the sample to lose.
pub action start_afresh() {
  skip if running

  if not state.is_untouched_sample()
      and not await dialog.confirm(
        "Start afresh?",
        detail: "The children, their boxes, the stock and what you've set on the cards will go. Your dishes will stay.",
        accept: "Clear them",
        is_destructive: true,
      ) {
    return
  }

  now = current_session()
  state.change(home => home = home.afresh(now))
  hide_welcome()
  screens.show(:family)
}
