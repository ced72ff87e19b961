// The egg that's being followed, and its ticket, which lists every landing that it has booked.
import shading { Vec2 }
import ../game
import ../picking
import ../rules/canyon { Stop, is_basket, is_nest, pegs_per_cable }
import ../rules/flight { Flight }
import ./pointer

var chosen: Flight? = none

live is_following = pointer.hand.tool == :follow
pub live followed = if @is_following { @chosen } else { none }

pub fn follow_egg_at(at: Vec2) { @chosen = picking.egg_nearest(at, game.world) }

// When an egg arrives, the one that was launched last takes its place.
task follow_the_next {
  run while @is_following
  restart on game.score.beat

  if @chosen is some(flight) and flight.arrival() >= game.score.beat { return }
  @chosen = game.world.relay.timetable.flights.last()
}

pub view Ticket() {
  flight = @followed else return

  <aside class="ticket ticket-{flight.breed.name}" aria-label="Ticket">
    <h2>"{flight.breed.hen}'s egg"</h2>
    <ol>
      for i, landing in flight.chain key i {
        <li class.punched={landing.beat <= game.score.beat}>
          <span>{name_of(landing.stop)}</span>
          <b>"beat {landing.beat.with_commas()}"</b>
        </li>
      }
    </ol>
  </aside>
}

fn name_of(stop: Stop) -> Text {
  if is_nest(stop) { return "Nest" }
  if is_basket(stop) { return "Basket" }
  "Cable {stop / pegs_per_cable + 1}, peg {stop % pegs_per_cable + 1}"
}
