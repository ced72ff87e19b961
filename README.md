# Egg Relay Canyon

This is a toy for people who enjoy clockwork. Five hens on one rim of a canyon send their eggs to matching baskets on the other, by the trampolines and arcs that you build. A trampoline takes one egg a beat and nothing can wait in midair, so an egg stays in its nest until it can book every bounce. It's written in Stet, and drawn in the browser by WebGPU.

## Start it
Run this, and open http://127.0.0.1:8080 in a browser that has WebGPU.

    stet run

A first visit opens on Braid, one of six ready-made layouts, with its eggs already flying.

## Get one egg across
Trampolines stand on six cables of 13 pegs each. Count the cables from the top, and the pegs from the left.

1. Open **Layouts**, and choose **Empty canyon**. Reload the page to clear the sky, and press **Pause**.
2. Poppy is the red hen at the top left. Make these four drags, which place the trampolines for you. Before you let go of each, the hint above the toolbar says how many beats its arc takes.

   | From | To | Beats |
   |-|-|-|
   | Poppy's nest | cable 1, peg 3 | 16 |
   | cable 1, peg 3 | cable 3, peg 7 | 18 |
   | cable 3, peg 7 | cable 3, peg 11 | 15 |
   | cable 3, peg 11 | the red basket | 14 |

3. Press **Step one beat**. Now 74 eggs are waiting, and one is in the air.
4. Choose **Follow** to read that egg's ticket. If you paused on beat 80, it lists beats 81, 97, 115, 130 and 144. If you paused later, each is that much later.
5. Press **Pause** again to let the relay run. On the ticket's last beat, Delivered goes from 0 to 1.

## Play on
- **Build** places a trampoline where you tap a peg, and links the two stops that you drag between. Tap a hen to feed her, and see whether your canyon keeps up.
- **Move** takes a trampoline to a bare peg, and **Cut** takes away a trampoline or an arc.
- **Cog** keeps some of a trampoline's beats for the hens you choose, so that they share it.
- **Follow** shows the ticket of the egg that you tap.
- **Undo** takes back your last change, as does Ctrl+Z, or ⌘Z on a Mac.
- **The hens' board** says how each hen is doing.

The pins on a trampoline's cog are its bookings, and one that's overbooked glows. You can also change the tempo, scroll or pinch to zoom, or turn on the music box, which plays the landings. Press ? for the help, which lists the keys. What you've built is kept for your next visit.

## What's proved
`stet prove` proves these rules, whatever is built, set or removed, and whenever. The files are in site/src or site/src/rules.

| Rule | Where |
|-|-|
| No two eggs land on one trampoline on the same beat. | `no_two_eggs_meet` in timetable.stet |
| No egg breaks. Each one in the air has a chain of hops from its nest to its own basket, and there's a trampoline under every bounce that it has still to make. | `Timetable`, `no_egg_breaks` in relay.stet, and `has_its_own_ends` in canyon.stet |
| An arc takes 5 beats, and one more for each 30 units of its length or part of that. None is longer than 450 units, and a longer one is never quicker. | `flight_time` and `longer_is_never_quicker` in canyon.stet, and `Network` |
| Each hop takes exactly its flight time, so no egg waits in midair. | `Timetable` |
| Each launch books a chain of free landings that follows the arcs, and takes no slot that's kept for another hen at the time. No other such chain that leaves on that beat would arrive sooner, given the flights that were already booked. | `World.tick`, `Relay.launch_all`, `Relay.launch` and `takes_no_kept_slot` |
| Once a beat's launches are over, no waiting egg has such a chain. | `World.tick` and `Relay.launch_all` |
| A beat's work always ends, and so does each search for a chain. A search can't panic, short of running out of stack or memory. | `World.tick`, and `earliest_flight` in routing.stet |
| A booked flight stays as it is until it arrives, and the counts of eggs laid and delivered never fall. | every method of `World` and of `Relay` |
| Every egg that was laid is in its nest, in the air or delivered. It leaves its nest only by being launched, and is delivered just when its flight ends. | `Relay`, with its `lay`, `launch_all` and `advance` |
| A removed trampoline takes no new bookings. It's *leaving*, and stays just as long as it has one. | `Relay` and `Relay.remove` |
| Placing, removing, linking, cutting, moving or setting a cog makes that change and no other, and touches no egg. A new trampoline is all open. | `World.apply`, `Change.apply`, `Setting.apply` and `Network` |
| A move neither makes nor loses a trampoline, an arc or a setting. | `move_keeps_everything` in changes.stet |
| A change is refused just when it would add an arc that can't be flown or is there already, is a move that doesn't take a trampoline to a bare peg, sets a peg whose trampoline is missing or leaving, or shares a cog that's on no hen's route. Then nothing changes. The preview gets the same verdict. | `World.apply`, `Change.apply` and `Change.refusal` |
| A layout or a saved canyon builds just its trampolines, with their settings, and those of its arcs that can be flown, and touches no egg. The list that's made for saving builds the same canyon again. | `World.build`, and blueprint.stet |
| A canyon of up to 100 arcs opens at beat 80. One with more is *dense*. It opens at beat 0, and moves on one beat at most each time that it's run. | `World.new`, and every method of `World` |
| A change or a layout that's followed at once by Undo leaves just the trampolines, arcs and slots that were there before it. One that's refused, or leaves everything as it was, doesn't count. | history.stet, and `Network.is_same_as` |
| Neither the toolbar's Undo nor a toast's touches an egg, and each starts a save. | `History.undo`, `History.go_back_to`, game.stet and app.stet |
| When a tab takes up another tab's change, its toolbar's Undo forgets all that came before. | `History.catch_up` and `History.can_undo` |
| A layout replaces a canyon only once the page has found that it's an unchanged layout, or you've agreed. That it checks the right canyon, and checks again for the Undo on the layout's toast, is only tested. | app.stet, and `is_ready_made` in layouts.stet |
| A trampoline is overbooked just when it lies on a route of a hen whose eggs are waiting, and this beat and the next seven are each booked or kept for another hen. That holds after every beat and every change. | `overbooked` in congestion.stet, and `World` |
| A hen's warning is "No route" just when no arcs lead to her basket. It's "Shut out" just when some do, but the cogs would allow her no chain on any beat, even in an empty sky. | `warning` in ways.stet |

The proofs are about one `World`, which holds the canyon and its eggs, and one `History` of its changes. By the claims in app.stet, the page makes a world only in `game.opening_world`, and lands or launches eggs only in `World.tick`. They don't say how soon a beat ends. Apart from the search and `flight_time`, no code is proved never to panic, so the rules are about the calls that return.

## What's only tested
`stet test --scripts` tests the rest, and needs Chromium and Python 3. A claim can be wrong too, so playing.tests also compares the world with a slow model, after every beat and change of random games.

- **The relay.** Tests check where the stops are, and so that no hop takes under 8 beats. They check how many eggs the hens lay, that they take turns, and that with every slot open, each egg takes its usual chain. They check that frames and buttons move the beat on, and how far.
- **Undo.** Tests check that further presses go back in order, when the button and its keys work, what a toast's Undo takes back, and when the toast goes. They check that the page never swaps its world or its history for a new one or an earlier copy.
- **Layouts.** Tests check what each one holds, and that the page doesn't ask before it replaces an unchanged one.
- **Saving.** Tests check what each change and Undo saves, and that the next visit opens it. They check that a tab takes up another's change before it saves, which is only known to work in Chromium. The scripts try real windows that are busy, stalled, closing or killed.
- **The controls.** Tests check that taps and keys act where they should, the reason that's given for a refusal, and what the hint, the board and a ticket say. They check the tune's notes, but no test hears the sound.
- **The picture.** Tests read pixels for each kind of thing that's drawn, including the glow. They check what's in sight in about 30 windows, with a mouse and a touch screen, and with text of 16, 17, 20 and 24 pixels. They use Chromium's software GPU, and the page hasn't been tried on a real one.

## The exact rules
These add to the rules that are proved above.

### The relay
An arc runs one way, and takes from 8 to 20 beats. Loops are allowed, and eggs circle in them to pass the time. Eggs pass each other in the air, and a basket takes any number at once. The hens take turns within a beat, and a hen stops laying while 15 are waiting. Balloons carry off the full baskets, and a day lasts four minutes.

Nothing limits the arcs. A frame runs a dense canyon just once, so the page draws and takes input between beats. In any canyon, a frame starts no more beats once it has spent 50 ms on them. The relay then falls behind the tempo, and doesn't make that up.

### Cut
Where arcs run both ways, a tap cuts the one that starts nearer to it. A tap on any part of a trampoline's bed or cog means that trampoline, and never an arc. If it's leaving, nothing is cut, and the hint says so. For half a second after any cut, another tap or press within 10 pixels of it cuts nothing.

### The keys
Tab to the canyon, and the arrows take the hand from stop to stop, or with Shift a little way, to reach an arc or an egg. Enter or Space takes hold and lets go, so two presses place a trampoline or feed a hen. Escape cancels, and + and − zoom. Tab goes on to a cog's slots, or to a ticket's list, which the arrows then scroll.

Enter and Space act only where the hand is drawn. If it isn't, as after a click or the help, a press only brings it into sight where you left it, or at Poppy's nest if you haven't used it yet. The arrows go on from there too, and keep it in the window.

### Cogs
Each cog has eight slots. Beats 0, 8, 16… fall on slot 1, beats 1, 9, 17… on slot 2, and so on. A slot is open, or kept for one hen, even if it then goes unused. Kept slots show on the cog's rim in their hens' colors. The layouts are all open, so one with a kept slot is your own work.

With the Cog tool, tap a trampoline to see its slots, or anywhere else to put them away. You can set one slot, or use these buttons.
- **Open all** opens every slot.
- **Turn** moves each setting to the next slot, and slot 8's to slot 1.
- **Share evenly** divides the slots among the hens who have a route through the trampoline, whatever the cogs now allow them. From the top hen down, each gets one run of slots, starting at slot 1. Runs differ by one at most, and the longer ones come first.

### The ticket, the board and the hint
A ticket always shows whose egg it is, its next landing and its arrival, beside a list of every landing. The board gives each hen's eggs waiting, her deliveries in the last 64 beats, and any warning.

Under Build, when the hint has nothing else to say, it names the top hen with no route, or else the top hen who's shut out, or else the top hen who still has 15 eggs waiting after the beat's launches.

### Undo
Each press takes back one change or layout, as far as the last 50. Feeding, following, zooming and the tempo aren't changes, and there's no Redo. Undo works under every tool, paused or running, and leaves the tool in your hand. It does nothing while the help or a question is open. The button is disabled when there's nothing to take back, as when the page opens.

The Undo on a layout's toast takes back that layout and every change since, even if there have been more than 50. It asks first if you've built on the layout, in any tab. The toolbar's Undo then goes on from the change before the layout, if that was still among the last 50. The toast goes once either has taken its layout back. Choosing the layout that's already there isn't a change, so its toast takes back only what came after.

### Saving
The canyon is the same in every tab, though each has its own eggs. A change is made to the newest canyon, whichever tab saved that and however busy this one is, so changes in two windows both stand. Either may win if they can't both stand, as when one window cuts a trampoline and the other moves it, or if they're saved within a few milliseconds of each other. Undo does nothing if another tab has changed the canyon, even if a busy window hasn't yet shown that.

A change or an Undo that's five seconds old outlasts a browser that's killed. Where a beat takes over a quarter of a second, the relay waits a second after each save, so that it can reach the disk. The visit after a kill may open with the eggs of an earlier canyon, and takes up the newest a moment later.

A canyon that an earlier version of the page saved still opens, until this one has saved its own. If it has no settings, it's all open.

### What's in sight
In any window from 640 by 360 up, or from 360 by 640 up, nothing that stays on the page hides a hen, a nest, a basket, or a peg with its trampoline, unless you zoom in. The canyon fills the window's width, or else those things fill the height between the scoreboard and the hint, so in a low window the highest arcs go off the top. No hint or tool moves the canyon. Where it's drawn small, its bare pegs are larger and brighter, and on an upright phone a line in the sky mentions pinching.

A ticket, a cog's slots and the board hang in the sky between the rims, one at a time. The board makes way when you take up Follow or Cog, or choose an egg or a cog. The slots take the place of the line about the keys, and so do the other two in a window under 640 high. That height grows with the text, to 960. A toast takes the title's place, and may lie over the rest of the header.

All of that holds with the browser's text at 16 to 24 pixels, with every control inside the window and no words overlapping. Text and controls grow together as far as the window has room, which in the smallest is not at all, and are never smaller than with text of 16.

## Limits
- A hen who's farther from a shared trampoline books its open slots first, and can take them all for good.
- An egg that leaves later may arrive sooner.
- One canyon is kept, so trying a layout means giving up your own, once Undo can't reach it: after 50 more changes, a change in another tab, or leaving the page.
- A layout's toast goes if you pick another layout and answer "Keep it".
- On an upright phone, a tap that slides 6 to 10 pixels can build an arc.
- Without WebGPU, clicks and keys still change and save the unseen canyon.
- A beat that's running holds up a change, so on a machine whose beats take over four seconds, a kill could lose one.
- Dense canyons are slow. Timed by hand in Chromium, one of 4,240 arcs with one way out opens in 0.1 s, an Undo there takes 0.03 s, and its slowest beats take 0.15 s, or 0.05 s with that way kept for Poppy. With one slot of it open and the other seven wasted, a beat took 0.7 s. A beat can take longer than that: with 929 arcs, a review measured 1.8 s. Looping canyons of 100 arcs opened in 0.25 s, or 0.35 s with that setting.

## The code
In site/src, start with world.stet, which keeps the beat.

- rules/ is all in whole numbers, and knows nothing of the page. Its longer lemmas are in rules/proofs.
- history.stet makes each change, and keeps it for Undo.
- game.stet holds the page's state, saving.stet keeps the canyon in the browser, and frames.stet runs the frames.
- hand.stet says what a tap or a drag would do. In ui/, pointer.stet and keyboard.stet move the hand, tools.stet does what it intends, and the rest are the controls.
- scene/ draws the world, with no images. site/style.css ends with the arrangements for each size of window.

The page's tests have one file for each subject, and share the helpers in helpers/. The scripts in test/ drive the built page in a real Chromium. Unlike the player, the code and the tests count cables and pegs from 0.

The page uses Stet's look, icons, dialog, menus, toasts, tooltips, shortcuts, gestures, undo and data_table, which style.css lays on its side for the board. It leaves extra/zoomable, which enlarges markup and takes drags for panning. Here a drag usually draws an arc, and the canvas has to be drawn again at each zoom.
