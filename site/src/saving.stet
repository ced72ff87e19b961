// Keeps the canyon in the browser, for the next visit and for every other tab.
//
// A change is in the world at once, and asks for a sync. It's safe after three steps:
// 1. Read. If another tab has saved, this one takes up that canyon, and makes its changes again.
// 2. Write. Other tabs now get the canyon, and so does the next visit.
// 3. Rest. The browser copies it to disk, where it outlasts a kill.
import browser
import storage
import ./game
import ./rules/blueprint { Blueprint }
import ./rules/changes { Change }
import ./rules/layouts { Layout }

// A browser tells a page of another's saves a piece at a time, with a few turns for each.
const quiet_turns = 20

// Where beats are this slow, the next one waits this long after a write.
const slow_beat = 250ms
const disk_time = 1s

// Only :unsent outlasts a killed browser. Earlier versions of the page kept the canyon in :local.
live earlier_slot = storage.slot("canyon", Layout.braid.blueprint())

live slot =
  storage.slot("canyon", @earlier_slot.value, area: :unsent, on.outside_change: take_up_news())

pub live stored_canyon = @slot.value

// It's true from when a sync is asked for until its write. No frame runs meanwhile, since during a
// slow one, what was read could go out of date again.
pub var is_syncing = false

var unwritten: List<Change> = []

// Whether this tab or another has changed the canyon since the read began.
var has_news = false

var last_write = Clock.monotonic()

// ## Asking

pub fn remember(change: Change) { @unwritten.push(change) }
pub fn forget_last_change() { _ = @unwritten.pop() }

pub fn start_sync() {
  @is_syncing = true
  @has_news = true
}

// When it returns, the world has the newest canyon, whichever tab made that.
pub fn sync() {
  start_sync()
  await until not @is_syncing
}

// ## 1. Read

// A busy page gets its input before it hears of another tab's saves, and until then even its copy
// of the storage is out of date. So the browser gets its turns first, until nothing is new.
task read_until_quiet {
  loop {
    await until @is_syncing
    @has_news = false
    for _ in 0..quiet_turns { await sleep(0ms) }
    @slot.read_again()
    if not @has_news { write() }
  }
}

// It runs whenever the slot hears of another tab's save, in a sync or not.
fn take_up_news() {
  theirs = @slot.found else return
  @unwritten = game.catch_up(theirs, @unwritten)
  @has_news = true
}

// ## 2. Write

fn write() {
  @slot.set(Blueprint.of_network(game.network))
  @is_syncing = false
  @unwritten = []
  @last_write = Clock.monotonic()
}

// A page that's closing gets no more turns, so it can't read first.
task write_on_leaving {
  loop {
    await Window.wait_for(["pagehide"])
    if @is_syncing { write() }
  }
}

// ## 3. Rest

// The browser copies a write to disk in several steps, and each would have to wait for a slow beat.
pub fn needs_rest(beat_time: Duration) -> Bool {
  beat_time > slow_beat and Clock.monotonic() - @last_write < disk_time
}
