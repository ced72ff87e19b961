import widgets/dialog
import widgets/shortcuts
import ./commands
import ./hints

var is_open = false

pub fn open() { @is_open = true }

pub view Help() {
  if not @is_open { return }
  <dialog.Dialog class="help" aria-label="How it works" on.close={@is_open = false}>
    <h2>"Nothing can wait in midair"</h2>
    <p>
      "A trampoline takes one egg a beat. So an egg stays in its nest until it can book every "
      "bounce to its basket, and then it takes the earliest arrival that's left."
    </p>
    <ul>
      <li>"A longer arc takes more beats. Arcs run the way you drag them, and may form loops."</li>
      <li>"The pins on a trampoline's cog are its bookings for eight beats."</li>
      <li>"One that glows is booked solid while eggs wait for it. Build a way around it."</li>
      <li>
        "An egg that has a free chain is never held back. So a hen who's farther from a shared "
        "trampoline can shut the others out."
      </li>
      <li>"Tap a hen to feed her. With all five fed, a good canyon carries 15 eggs a beat."</li>
      <li>"Scroll or pinch to look closer."</li>
      <li>"To play by the keys, Tab to the canyon. {hints.keys}"</li>
    </ul>
    <shortcuts.Sheet commands={commands.all_shortcuts}/>
    <button class="primary" on.click={@is_open = false}>"Back to the canyon"</button>
  </dialog.Dialog>
}
