// The places that an egg can fly between, and how long each flight takes. Cables span the canyon,
// and each has a row of pegs that can hold a trampoline.
import ./breed { Breed, breed_count }

pub const width = 1600
pub const height = 900
pub const middle = width / 2

pub const cable_count = 6
pub const pegs_per_cable = 13
pub const peg_count = cable_count * pegs_per_cable
pub const stop_count = peg_count + 2 * breed_count

// Stops are numbered, so that a search can keep them in a table. The pegs come first, then the
// nests, and then the baskets.
pub type Stop = Int where 0 <= it < stop_count
pub type Peg = Int where 0 <= it < peg_count
pub type Cable = Int where 0 <= it < cable_count
pub type Column = Int where 0 <= it < pegs_per_cable

pub fn peg(cable: Cable, column: Column) -> Peg { cable * pegs_per_cable + column }
pub fn nest(breed: Breed) -> Stop { peg_count + Int(breed) }
pub fn basket(breed: Breed) -> Stop { peg_count + breed_count + Int(breed) }

pub fn is_peg(stop: Stop) -> Bool { stop < peg_count }
pub fn is_basket(stop: Stop) -> Bool { stop >= peg_count + breed_count }
pub fn is_nest(stop: Stop) -> Bool { not is_peg(stop) and not is_basket(stop) }

pub fn cable_of(stop: Peg) -> Cable { stop / pegs_per_cable }

// The breed whose nest or basket this is.
pub fn owner(stop: Stop) -> Breed? {
  if is_peg(stop) { none } else { Breed.all[(stop - peg_count) % breed_count] }
}

// The player counts cables and pegs from 1.
pub fn name_of(stop: Stop) -> Text {
  if is_nest(stop) { return "Nest" }
  if is_basket(stop) { return "Basket" }
  "Cable {stop / pegs_per_cable + 1}, peg {stop % pegs_per_cable + 1}"
}

// The other claims speak of a breed's own nest and basket, so no two breeds may share one.
pub proof fn has_its_own_ends(breed: Breed) {
  claim is_nest(nest(breed)) and owner(nest(breed)) == breed
  claim is_basket(basket(breed)) and owner(basket(breed)) == breed
}

// ## Where things are

// x runs from the hens to the baskets, and y runs down.
pub data Point { x: Coordinate, y: Coordinate }
pub type Coordinate = Int where 0 <= it <= width

// Each rim steps down into the canyon in ledges, one for each breed.
pub const top_ledge = Point { x: 140, y: 300 }
pub const ledge_step = Point { x: 40, y: 92 }

// A cable is a parabola. These give the heights of the lowest points, and how gently it curves.
pub const top_cable_y = 420
pub const cable_gap = 68
pub const cable_tautness = 9000

const positions: List<Point> = List.filled_by(stop_count, stop => locate(stop))

pub fn position(stop: Stop) -> Point { positions[stop] }

// The baskets are in the opposite order to the nests, so that the breeds' routes have to cross.
fn locate(stop: Stop) -> Point {
  breed = owner(stop) else return locate_peg(stop)
  if is_nest(stop) { return ledge(Int(breed)) }
  opposite = ledge(breed_count - 1 - Int(breed))
  Point { x: width - opposite.x, y: opposite.y }
}

fn ledge(level: Int) -> Point {
  Point { x: top_ledge.x + level * ledge_step.x, y: top_ledge.y + level * ledge_step.y }
}

// The pegs get closer together as the canyon narrows, and are staggered from cable to cable.
fn locate_peg(stop: Peg) -> Point {
  cable = cable_of(stop)
  spacing = 82 - 4 * cable
  stagger = if cable % 2 == 0 { -spacing / 4 } else { spacing / 4 }
  offset = (stop % pegs_per_cable - pegs_per_cable / 2) * spacing + stagger
  Point {
    x: middle + offset,
    y: top_cable_y + cable * cable_gap - offset * offset / cable_tautness,
  }
}

// ## Flight times

// No arc is longer than this.
pub const reach = 450

// A flight takes a few beats to rise and fall, and one more for each stride or part of one.
const rise_beats = 5
const stride = 30
pub const longest_flight = rise_beats + reach / stride

pub type FlightTime = Int where 1 <= it <= longest_flight

// Lengths are compared by their squares, which are whole numbers.
pub spec fn squared_distance(from: Stop, to: Stop) -> Int {
  square(position(to).x - position(from).x) + square(position(to).y - position(from).y)
}

spec fn square(n: Int) -> Int { n * n }

// It's none if the stops are out of each other's reach.
pub fn flight_time(from: Stop, to: Stop) -> FlightTime? {
  claim never panics

  // The numbers are written out, as README.md gives them, so a slip in a constant is caught too.
  claim (result is none) == (squared_distance(from, to) > square(450))
  claim if result is some(beats) {
    strides = beats - 5
    strides >= 0
      and squared_distance(from, to) <= square(strides * 30)
      and (strides == 0 or squared_distance(from, to) > square((strides - 1) * 30))
  }

  (a, b) = (position(from), position(to))
  time_to_cover((a.x - b.x) * (a.x - b.x) + (a.y - b.y) * (a.y - b.y))
}

fn time_to_cover(length_squared: Int) -> FlightTime? {
  for strides in 0..=reach / stride {
    if length_squared <= (strides * stride) * (strides * stride) { return rise_beats + strides }
  }

  none
}

// So two arcs of one length take the same time, wherever they are and whichever way they run.
pub proof fn longer_is_never_quicker(a: Stop, b: Stop, c: Stop, d: Stop) {
  require squared_distance(a, b) <= squared_distance(c, d)
  claim if flight_time(c, d) is some(longer) {
    flight_time(a, b) is some(shorter) and shorter <= longer
  }
}
