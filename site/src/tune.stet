// The canyon is a music box. A comb sweeps across it, one column of pegs a beat, and a trampoline
// rings if an egg lands on it as the comb passes. Each cable has its own note.
import ./rules/canyon { Column, Peg, cable_count, cable_of, peg }
import ./rules/flight { Landing }
import ./rules/timetable { Timetable }

// That's longer than a cable, so there's a short rest after each sweep.
const sweep_beats = 16

// The scale is pentatonic, so any of its notes go together. It's in hertz, and runs downward.
const scale: [F64; _] = [1046.5, 880.0, 783.99, 659.26, 587.33, 523.25, 440.0, 392.0, 329.63]

// Each sweep starts at a different place in the scale, so that the tune has four lines.
const shifts: [Int; _] = [2, 3, 1, 0]

pub fn ringing(timetable: Timetable) -> List<Peg> {
  column = Column.of(timetable.beat % sweep_beats) else return []
  under_comb: List<Peg> = List.filled_by(cable_count, cable => peg(cable, column))
  under_comb.filter(stop => not timetable.is_free(Landing { stop, beat: timetable.beat }))
}

pub fn notes(timetable: Timetable) -> List<F64> {
  shift = shifts[timetable.beat / sweep_beats % shifts.size]
  var pitches = ringing(timetable).map(stop => scale[cable_of(stop) + shift])

  // A bass note marks each half of a sweep.
  if timetable.beat % (sweep_beats / 2) == 0 { pitches.push(scale[3 + shift] / 4.0) }
  pitches
}
