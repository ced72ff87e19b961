// Holds the hand, which the pointer and the keys both move, and does what it intends.
import browser
import shading { Vec2 }
import ../game
import ../hand { Hand, Tool }
import ../recent_cuts { RecentCuts }
import ../rules/changes { Change }
import ./board
import ./refusals { apply_or_explain }
import ./slots
import ./ticket

pub var hand = Hand {}
var cuts = RecentCuts()

// The board makes way for a ticket or a cog's slots.
pub fn take_up(tool: Tool) {
  @hand = Hand { ..@hand, tool, held: none }
  if tool is :follow | :cog { board.close() }
}

pub fn show_at(place: Vec2) { @hand.at = place }
pub fn grab(place: Vec2) { @hand.grab(place, game.network) }
pub fn drop() { @hand.drop() }

pub fn withdraw() {
  @hand.drop()
  @hand.hide()
}

// `time` is when the player pressed, which a busy page may hear of much later.
pub fn carry_out(time: F64) {
  intent = @hand.intent(game.network, game.leaving) else return
  if intent is :follow(_) | :choose_cog(some(_)) { board.close() }
  match intent {
    :follow(at) => ticket.follow_egg_at(at)
    :spare_leaving => {}
    :feed(breed) => game.feed(breed)
    :choose_cog(peg) => slots.choose(peg)
    :change(change) if @hand.tool == :cut => cut_unless_repeated(change, time)
    :change(change) => apply_or_explain(change)
  }
}

fn cut_unless_repeated(change: Change, time: F64) {
  at = @hand.place()
  if @cuts.is_repeated_by(at, time, game.camera.scale()) { return }
  apply_or_explain(change)
  @cuts.add(at, window.performance.now())
}
