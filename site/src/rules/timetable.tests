import ./canyon { basket, nest, peg }

const first_bounce = Landing { stop: peg(0, 2), beat: 16 }

fn with_one_egg() -> Timetable {
  chain: List<Landing> = [
    Landing { stop: nest(:red), beat: 0 },
    first_bounce,
    Landing { stop: peg(2, 6), beat: 34 },
    Landing { stop: peg(3, 10), beat: 50 },
    Landing { stop: basket(:red), beat: 62 },
  ]
  var timetable = Timetable()
  timetable.book(Flight { breed: :red, chain })
  timetable
}

test "a booking takes one trampoline for one beat, and never a basket" {
  timetable = with_one_egg()
  expect not timetable.is_free(first_bounce)
  expect timetable.is_free(Landing { ..first_bounce, beat: 17 })
  expect timetable.is_free(Landing { ..first_bounce, stop: peg(0, 3) })
  expect timetable.is_free(Landing { stop: basket(:red), beat: 62 })
}

test "a booking lasts through its own beat, and the egg arrives on its last" {
  var timetable = with_one_egg()
  for beat in 1..=70 {
    arrived = timetable.advance()
    expect timetable.has_booking_on(first_bounce.stop) == (beat <= 16)
    expect arrived.size == (if beat == 62 { 1 } else { 0 })
    expect timetable.flights.size == (if beat < 62 { 1 } else { 0 })
  }
}
