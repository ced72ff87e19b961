// The hens' board, which says how each hen is getting on.
import fields
import extra/data_table
import ../game
import ../rules/breed { Breed }
import ../rules/ways { Warning }
import ../world { recent_beats }

pub var is_open = false

pub fn toggle() { @is_open = not @is_open }
pub fn close() { @is_open = false }

data Row { breed: Breed, waiting: Int, delivered: Int }
Row is fields.Fields

table label(warning: Warning) -> Str {
  :no_route => "No route"
  :shut_out => "Shut out"
}

pub view Board() {
  live rows = Breed.all.map(breed => Row {
    breed,
    waiting: game.world.relay.tally(breed).waiting,
    delivered: game.world.deliveries_in(recent_beats, breed),
  })

  live columns = [
    data_table.column("breed", "Hen", sortable: false),
    data_table.column("waiting", "Waiting", sortable: false),
    data_table.column("delivered", "Delivered in {recent_beats} beats", sortable: false),
  ]
  live table = data_table.table(@rows, row => row.breed.name, @columns)

  <aside class="note board" aria-label="Hens' board">
    <data_table.Table class="hens" table={@table} label="Hens" cards={false}>
      view cell(row, field) {
        match field {
          "breed" => <b class="hen-{row.breed.name}">{row.breed.hen}</b>
          "waiting" => {
            "{row.waiting}"
            if game.warnings[Int(row.breed)] is some(warning) {
              " " <strong>{label(warning)}</strong>
            }
          }
          else => "{row.delivered}"
        }
      }
    </data_table.Table>
  </aside>
}
