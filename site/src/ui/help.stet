import widgets/dialog
import widgets/shortcuts
import ./commands
import ./hints

var is_open = false

pub fn open() { @is_open = true }

pub view Help() {
  if not @is_open { return }
  <dialog.Dialog class="help" aria-label="How it works" on.close={@is_open = false}>
    // Otherwise the focus would go to the button at the end, and scroll there.
    <h2 tabindex="-1" autofocus>"Nothing can wait in midair"</h2>
    <p>
      "A trampoline takes one egg a beat. So an egg stays in its nest until it can book every "
      "bounce to its basket, and then it takes the earliest arrival that's left."
    </p>
    <ul>
      <li>"A longer arc takes more beats. Arcs run the way you drag them, and may form loops."</li>
      <li>"The pins on a trampoline's cog are its bookings for eight beats."</li>
      <li>"One that glows has no beat left for a hen whose eggs wait. Build a way around it."</li>
      <li>
        "An egg that has a free chain is never held back. So a hen who's farther from a shared "
        "trampoline can shut the others out."
      </li>
      <li>
        "To make them share, tap it with the Cog tool. Its cog has eight slots, one for each beat "
        "of a turn. Only a hen's own eggs may book a slot that's kept for her, even if it goes "
        "unused. Kept slots show on the cog's rim, in their hens' colors."
      </li>
      <li>
        "Share evenly gives each hen who has a route through it a run of slots. Turn moves each "
        "setting to the next slot, which can bring two cogs into step."
      </li>
      <li>
        "The hens' board says how each is doing. “Shut out” means that she has a route, but the "
        "cogs allow her no way along it."
      </li>
      <li>"Tap a hen to feed her. With all five fed, a good canyon carries 15 eggs a beat."</li>
      <li>"Undo takes back your last change, and then the one before, as far as 50."</li>
      <li>"Scroll or pinch to look closer."</li>
      <li>"To play by the keys, Tab to the canyon. {hints.keys} Tab again for a cog's slots."</li>
    </ul>
    <shortcuts.Sheet commands={commands.all_shortcuts}/>
    <button class="primary" on.click={@is_open = false}>"Back to the canyon"</button>
  </dialog.Dialog>
}
