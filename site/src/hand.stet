// The player's hand: its tool, where it is, and what letting go there would do.
import shading { Vec2 }
import ./picking
import ./rules/breed { Breed }
import ./rules/canyon { Peg, Stop, is_basket, is_nest, nest, owner }
import ./rules/changes { Change }
import ./rules/network { Network }
import ./scene/stage { place_of }

pub type Tool = build | move | cut | cog | follow

// A tap that misses every trampoline chooses no cog. Cut spares a trampoline that's leaving, and
// any arc behind it.
pub type Intent = change(Change) | spare_leaving | feed(Breed) | choose_cog(Peg?) | follow(Vec2)

// It's drawn at `at`. While that's none, it waits at `left_at`. `held` is the stop that a drag
// began on.
pub data Hand {
  tool: Tool = :build,
  at: Vec2? = none,
  left_at: Vec2 = place_of(nest(:red)),
  held: Stop? = none,
}

pub fn Hand.place(self) -> Vec2 { @at else @left_at }

pub fn Hand.hide(edit self) {
  @left_at = @place()
  @at = none
}

pub fn Hand.drop(edit self) { @held = none }

pub fn Hand.grab(edit self, at: Vec2, network: Network) {
  @at = at
  stop = picking.stop_at(at)
  @held = match @tool {
    :build => stop
    :move => if stop is some(peg) and network.trampolines.has(peg) { stop } else { none }
    :cut | :cog | :follow => none
  }
}

// `leaving` has the trampolines that were removed, and are still drawn for their last eggs.
pub fn Hand.intent(self, network: Network, leaving: Set<Stop>) -> Intent? {
  match @tool {
    :build => {
      stop = try picking.stop_at(try @at)
      if @held is some(held) and held != stop {
        :change(link_between(held, stop))
      } else {
        tap(stop, network)
      }
    }
    :move => {
      stop = try picking.stop_at(try @at)
      :change(:move(try Peg.of(try @held), try bare_peg(stop, network)))
    }
    // A hidden hand spares it too, so that the hint outlasts a finger's tap.
    :cut => if picking.trampoline_at(@place(), leaving) is not none {
      :spare_leaving
    } else {
      :change(try cut_at(try @at, network))
    }
    :cog => :choose_cog(cog_at(try @at, network))
    :follow => :follow(try @at)
  }
}

fn tap(stop: Stop, network: Network) -> Intent? {
  if is_nest(stop) { :feed(try owner(stop)) } else { :change(:place(try bare_peg(stop, network))) }
}

// Eggs only ever leave a nest or enter a basket, so those arcs can be dragged from either end.
fn link_between(held: Stop, other: Stop) -> Change {
  if is_basket(held) or is_nest(other) { :link(other, held) } else { :link(held, other) }
}

fn bare_peg(stop: Stop, network: Network) -> Peg? {
  if network.trampolines.has(stop) { none } else { Peg.of(stop) }
}

fn cog_at(at: Vec2, network: Network) -> Peg? {
  stop = try picking.stop_at(at)
  if network.trampolines.has(stop) { Peg.of(stop) } else { none }
}

fn cut_at(at: Vec2, network: Network) -> Change? {
  if picking.trampoline_at(at, network.trampolines) is some(peg) { return :remove(peg) }
  arc = try picking.arc_at(at, network)
  :cut(arc.from, arc.to)
}
