// The cog that's being set, and its slots.
import widgets/menus
import ../game
import ../rules/breed { Breed }
import ../rules/canyon { Peg, name_of }
import ../rules/cog { Setting, Slot, slot_count }
import ./refusals { apply_or_explain }
import ./tools

var chosen: Peg? = none

// Its trampoline may have gone since, by a layout or in another tab.
pub live shown = if tools.hand.tool == :cog
    and @chosen is some(peg)
    and game.network.trampolines.has(peg) {
  @chosen
} else {
  none
}

pub fn choose(peg: Peg?) { @chosen = peg }

fn set(peg: Peg, setting: Setting) { apply_or_explain(:set(peg, setting)) }

pub view Slots() {
  peg = @shown else return

  <aside class="note slots" aria-label="Slots">
    <div>
      <h2>{name_of(peg)}</h2>
      <button on.click={set(peg, :turn)}>"Turn"</button>
      <button on.click={set(peg, :open_all)}>"Open all"</button>
      <button on.click={set(peg, :share)}>"Share evenly"</button>
    </div>
    <ol>
      for slot in 0..slot_count {
        <li><SlotChoice peg={peg} slot={slot} keeper={game.network.cogs[peg].keepers[slot]}/></li>
      }
    </ol>
  </aside>
}

// It's a menu, since a select that had the focus would take the shortcuts' keys for itself.
view SlotChoice(peg: Peg, slot: Slot, keeper: Breed?) {
  name = keeper?.hen else "Open"

  <menus.Menu class="hen-{keeper?.name else "none"}" aria-label="Slot {slot + 1}: {name}">
    view label() {
      <b>"{slot + 1}"</b>" {name}"
    }
    <menus.RadioItem checked={keeper is none} on.click={set(peg, :keep(slot, none))}>
      <span class="swatch hen-none"></span>"Open"
    </menus.RadioItem>
    for breed in Breed.all {
      <menus.RadioItem checked={keeper == breed} on.click={set(peg, :keep(slot, breed))}>
        <span class="swatch hen-{breed.name}"></span>{breed.hen}
      </menus.RadioItem>
    }
  </menus.Menu>
}
