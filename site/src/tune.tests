import ./rules/layouts { Layout }
import ./rules/relay { Relay }

test "one full route rings a note for each of its trampolines, over the bass" {
  var relay = Relay(), heard = List<(Int, F64)>()
  Layout.bottleneck.blueprint().build(edit relay)
  for beat in 0..80 {
    relay.lay(:red)
    relay.launch_all()
    if beat >= 64 {
      heard.append(notes(relay.timetable).map(pitch => (beat - 64, pitch)))
    }

    relay.advance()
  }

  expect heard == [(0, 130.8125), (3, 783.99), (6, 783.99), (8, 130.8125), (10, 440.0)]
}
