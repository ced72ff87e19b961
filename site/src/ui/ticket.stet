// The egg that's being followed, and its ticket, which lists every landing that it has booked.
import shading { Vec2 }
import ../game
import ../picking
import ../rules/canyon { name_of }
import ../rules/flight { Flight }
import ./tools

var chosen: Flight? = none

live is_following = tools.hand.tool == :follow
pub live followed = if @is_following { @chosen } else { none }

pub fn follow_egg_at(at: Vec2) { @chosen = picking.egg_nearest(at, game.world) }

// When an egg arrives, the one that was launched last takes its place.
task follow_the_next {
  run while @is_following
  restart on game.score.beat

  if @chosen is some(flight) and flight.arrival() >= game.score.beat { return }
  @chosen = game.world.relay.timetable.flights.last()
}

pub view Ticket() {
  flight = @followed else return
  last = flight.chain[flight.chain.size - 1]
  next = flight.chain.first_where(landing => landing.beat > game.score.beat) else last

  <aside class="note ticket hen-{flight.breed.name}" aria-label="Ticket">
    <div>
      <h2>"{flight.breed.hen}'s egg"</h2>
      <dl>
        <div><dt>"Next: {name_of(next.stop)}"</dt><dd>"beat {next.beat.with_commas()}"</dd></div>
        <div><dt>"Arrives"</dt><dd>"beat {last.beat.with_commas()}"</dd></div>
      </dl>
    </div>
    <ol tabindex="0" aria-label="Every landing">
      for i, landing in flight.chain key i {
        <li class.punched={landing.beat <= game.score.beat}>
          <span>{name_of(landing.stop)}</span>
          <b>"beat {landing.beat.with_commas()}"</b>
        </li>
      }
    </ol>
  </aside>
}
