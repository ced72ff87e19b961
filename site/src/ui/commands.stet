// What the buttons and the keys do.
import widgets/shortcuts
import ../game

pub table Command | label: Str       | keys: Str {
  feed            | "Feed every hen" | "h"
  pause           | "Pause"          | "p"
  step            | "Step one beat"  | "."
}

pub live all_shortcuts =
  Command.all.map(id => shortcuts.Command { id, label: id.label, keys: id.keys })

pub fn run(command: Command) {
  match command {
    :feed => game.feed_every_hen()
    :pause => game.toggle_pause()
    :step => game.step()
  }
}
