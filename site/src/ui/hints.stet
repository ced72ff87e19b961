// The line above the toolbar, which says what the hand can do, or is about to.
import ../hand { Hand, Tool }
import ../rules/breed { Breed }
import ../rules/canyon { Stop, flight_time }
import ../rules/changes { Change }
import ../rules/network { Network }
import ../rules/ways { Warning }
import ./refusals { reason }

pub const keys = "The arrows go from peg to peg, or with Shift a little way. Enter takes hold and "
  + "lets go, so press it twice to place or feed. Escape cancels, and + and − zoom."

// `advice` is what to say under Build, when there's nothing else to.
pub fn hint(hand: Hand, network: Network, leaving: Set<Stop>, advice: Text?) -> Text {
  match hand.intent(network, leaving) {
    none if hand.tool == :build and advice is some(text) => text
    none | some(:follow(_)) | some(:choose_cog(_)) => instructions(hand.tool)
    some(:spare_leaving) => "That trampoline is leaving, once its last egg has bounced."
    some(:feed(breed)) => "Feed {breed.hen}, and she'll lay faster."
    some(:change(change)) => if change.refusal(network) is some(refusal) {
      reason(refusal)
    } else {
      describe(change)
    }
  }
}

// It's about the top hen who has the worst trouble. There's a warning or none for each hen.
pub fn advice(warnings: [Warning?], full_nests: [Breed]) -> Text? {
  if Breed.all.first_where(it => warnings[Int(it)] == :no_route) is some(breed) {
    return "{breed.hen} has no route. Drag from her nest, peg by peg, to the {breed.name} basket."
  }

  if Breed.all.first_where(it => warnings[Int(it)] == :shut_out) is some(breed) {
    return "{breed.hen} is shut out. Open a slot on her route, or turn one of its cogs."
  }

  "{(try full_nests.first()).hen}'s nest is full. Build her another route, or give her slots on a cog."
}

table instructions(tool: Tool) -> Str {
  :build  => "Drag from a hen to a peg, and on from peg to peg to her basket."
  :move   => "Drag a trampoline to a bare peg, and its arcs go with it."
  :cut    => "Tap a trampoline or an arc to take it away."
  :cog    => "Tap a trampoline, and keep its cog's slots for the hens you choose."
  :follow => "Tap an egg to see every bounce that it has booked."
}

fn describe(change: Change) -> Text {
  match change {
    :place(_) => "Tap to place a trampoline, or drag to link it."
    :remove(_) => "Remove this trampoline. It will stay for the eggs that have booked it."
    :link(from, to) =>
      "This arc takes {flight_time(from, to) else panic("it wasn't refused")} beats."
    :cut(_, _) => "Cut this arc. The eggs that have booked it will still fly it."
    :move(_, _) => "Move it here."
    :set(_, _) => "Set this cog."
  }
}
