// What a new visitor is told about the sample.
import storage
import ./backup

live is_welcomed = storage.slot("welcomed", false)

pub fn hide_welcome() { @is_welcomed.set(true) }

pub view Welcome() {
  if not @is_welcomed.value {
    <div class="notice welcome">
      <p>
        <b>"Type a dish into any compartment."</b>
        " The page works out when to cook it, what to freeze and what to buy. This family is a sample, and its keeping times are only examples."
      </p>
      <button class="small" on.click={backup.start_afresh()}>"Start my own"</button>
      <button class="small ghost" on.click={hide_welcome()}>"Hide this"</button>
    </div>
  }
}
