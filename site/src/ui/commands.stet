// What the buttons and the keys do.
import widgets/shortcuts
import ../game
import ../rules/breed { Breed }
import ./board
import ./help
import ./sound
import ./tools

pub table Command | label: Str       | keys: Str {
  build           | "Build"          | "b"
  move            | "Move"           | "m"
  cut             | "Cut"            | "c"
  cog             | "Cog"            | "g"
  follow          | "Follow"         | "f"
  undo            | "Undo"           | "mod+z"
  feed            | "Feed every hen" | "h"
  board           | "Hens' board"    | "o"
  pause           | "Pause"          | "p"
  step            | "Step one beat"  | "."
  music           | "Music box"      | "s"
  help            | "How it works"   | "?"
}

pub live all_shortcuts =
  Command.all.map(id => shortcuts.Command { id, label: id.label, keys: id.keys })

pub fn run(command: Command) {
  match command {
    :build => tools.take_up(:build)
    :move => tools.take_up(:move)
    :cut => tools.take_up(:cut)
    :cog => tools.take_up(:cog)
    :follow => tools.take_up(:follow)
    :undo => game.undo()
    :feed => for breed in Breed.all { game.feed(breed) }
    :board => board.toggle()
    :pause => game.toggle_pause()
    :step => game.step()
    :music => sound.toggle()
    :help => help.open()
  }
}
