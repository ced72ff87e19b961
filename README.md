# Egg Relay Canyon

Five hens on one rim of a canyon send their eggs to matching baskets on the other, by trampoline. A trampoline takes one egg a beat and nothing can wait in midair, so an egg stays in its nest until it can book every bounce. Balloons carry off the full baskets, and a day lasts four minutes. It's written in Stet, and drawn in the browser by WebGPU.

    stet run      # serves it at http://127.0.0.1:8080
    stet prove    # proves the rules
    stet test     # runs the tests, which need Chromium, and Python 3 too with --scripts

## What you can do
- **Build.** Tap a peg to place a trampoline, or drag between a nest, pegs and a basket to link them. An arc runs one way, and takes from 8 to 20 beats by its length. Loops are allowed, and eggs circle in them to pass the time.
- **Move** a trampoline with its arcs, or **cut** a trampoline or an arc. Where arcs run both ways, a tap cuts the one that starts nearer to it. A tap on any part of a trampoline's bed or cog means that trampoline, and never an arc. If it's leaving, nothing is cut, and the hint says so. For half a second after any cut, another tap or press within 10 pixels of it cuts nothing.
- **Undo** your last change, by the toolbar or Ctrl+Z, which is ⌘Z on a Mac (see Undo, below).
- **Follow** an egg, and read its ticket. That always shows whose egg it is, its next landing and its arrival. Its list of every landing scrolls, by the arrows too once you Tab to it.
- **Set a cog,** so that hens share its trampoline (see Cogs, below).
- **Feed** a hen by tapping her, and see whether your canyon keeps up. The pins on a trampoline's cog are its bookings. It glows when it lies on the route of a hen whose eggs are waiting, and this beat and the next seven are each booked or kept for another hen.
- Open **the hens' board,** which gives each hen's eggs waiting, and her deliveries in the last 64 beats. It says "No route" if no arcs lead to her basket. It says "Shut out" if some do, but the cogs would allow her no chain, leaving on any beat, even in an empty sky. Her eggs then stay in the nest.
- **Use the keys** for any of that. Tab to the canyon, and the arrows take the hand from stop to stop, or with Shift a little way, to reach an arc or an egg. Enter or Space takes hold and lets go, so two presses place a trampoline or feed a hen. They act only where the hand is drawn. If it isn't, as after a click or the help, a press only brings it into sight where you left it, or at Poppy's nest if you haven't used it yet. The arrows go on from there too, and keep it in the window. Escape cancels, and + and − zoom. Tab goes on from the canyon to a cog's slots.
- Start from one of six layouts, change the tempo, step a beat at a time, zoom in, or turn on the music box, which plays the landings. What you've built is kept for your next visit, and is the same in every tab, though each has its own eggs. The page asks before a layout, or the Undo on its toast, replaces it.

## Cogs
Each cog has eight slots. Beats 0, 8, 16… fall on slot 1, beats 1, 9, 17… on slot 2, and so on. A slot is open, or kept for one hen. Only her eggs may book a kept slot, even if it then goes unused. Setting a slot changes no booked flight, and with every slot open, the cogs change nothing.

With the Cog tool, tap a trampoline to see its slots, or anywhere else to put them away. You can keep a slot for any hen, or open it, or:
- **Open all.**
- **Turn** the cog, which moves each setting to the next slot, and slot 8's to slot 1.
- **Share evenly** among the hens who have a route through it, whatever the cogs now allow them. From the top hen down, each gets one run of slots, starting at slot 1. Runs differ by one at most, longer ones first. With no such hen, it's refused.

Kept slots show on the cog's rim in their hens' colors, outside the pins. A move takes the settings along. A new trampoline is all open, even where one is still leaving, and one that's leaving can't be set. Settings are saved with the canyon, and a layout with a kept slot is your own work. The layouts, and canyons that were saved before there were settings, are all open.

Under Build, when the hint has nothing else to say, it names the top hen with no route, or else the top hen who's shut out, or else the top hen whose nest is full, with 15 eggs still waiting after the beat's launches.

## Undo
Each press takes back one change, as far as the last 50: placing, linking, moving, cutting, setting a cog, or choosing a layout. It leaves just the trampolines, arcs and slots that were there before, and saves them. Eggs in the air fly on as they were booked. A change that was refused, or that left everything as it was, doesn't count. Neither does feeding, following, zooming or the tempo. There's no Redo.

Undo works under every tool, paused or running, and leaves the tool in your hand. It does nothing while the help or a question is open. With nothing to take back, the button is disabled. That's how the page opens, and how it's left when another tab changes the canyon, since Undo would erase that tab's work.

The Undo on a layout's toast takes back that layout and every change since, even if there have been more than 50. It asks first if you've built on the layout, in any tab. The toolbar's Undo then goes on from the change before the layout, if that was still among the last 50. The toast goes once its layout has been taken back by either. Choosing the layout that's already there isn't a change, so its toast takes back only what came after.

## Saving
A change is made to the newest canyon, whichever tab saved that and however busy this one is. So changes in two windows both stand, and both windows show them. The exceptions are two changes that can't both stand, as when one window cuts a trampoline and the other moves it, and two that are saved within a few milliseconds of each other. Then either may win. An Undo does nothing if another tab has changed the canyon, even if a busy window hadn't yet shown that.

A change or an Undo that's five seconds old outlasts a browser that's killed. Where a beat takes over a quarter of a second, the relay waits a second after each save, so that it can reach the disk. The visit after a kill may open with the eggs of an earlier canyon, and takes up the newest a moment later. A canyon that an earlier version of the page saved opens until this one has saved its own, which that version doesn't see.

## Limits
- The relay never holds back an egg that has a free chain. So a hen who's farther from a shared trampoline books its open slots first, and can take them all for good.
- "Earliest" is among the chains that leave on the beat of the launch. An egg that leaves later may arrive sooner.
- One canyon is kept, so trying a layout means giving up your own, once Undo can't reach it: after 50 more changes, a change in another tab, or leaving the page.
- A layout's toast goes if you pick another layout and answer "Keep it".
- On an upright phone, a tap that slides 6 to 10 pixels can build an arc.
- Without WebGPU, clicks and keys still change and save the unseen canyon.
- A beat can take longer than the 0.7 s that's given below. With 929 arcs, a review measured 1.8 s.

## What's in sight
In any window from 640 by 360 up, or from 360 by 640 up, nothing that stays on the page hides a hen, a nest, a basket, or a peg with its trampoline, unless you zoom in. The canyon fills the window's width, or else those things fill the height between the scoreboard and the hint. So in a low window, the highest arcs go off the top. No hint or tool moves the canyon. A ticket, a cog's slots and the board hang in the sky between the rims, one at a time. The board makes way when you take up Follow or Cog, or choose an egg or a cog. The slots take the place of the line about the keys, and so do the other two in a window under 640 high. A toast takes the title's place. Where the canyon is drawn small, its bare pegs are larger and brighter, and on an upright phone a line in the sky mentions pinching.

All of that holds with the browser's text at 16 to 24 pixels, with every control inside the window and no words overlapping, though a toast may lie over the header at any size. Text and controls grow together as far as the window has room, which in the smallest is not at all, and are never smaller than with text of 16. The 640 below which a ticket or the board takes the place of the line about the keys grows with the text, to 960.

## Dense canyons
Nothing limits the arcs, and these rules hold with any settings of the cogs. A canyon of up to 100 arcs, which every layout is, opens with a head start of 80 beats. One with more is *dense*. It opens at beat 0, and runs at most one beat in a frame, so the page draws and takes input between beats. In any canyon, a frame starts no more beats once it has spent 50 ms on them. The relay then falls behind the tempo, and doesn't make that up.

Timed by hand in Chromium, a canyon of 4,240 arcs with one way out opens in 0.1 s, and its slowest beats take 0.15 s as it fills. With that way out kept for Poppy they take 0.05 s. The worst setting that was tried leaves one of its slots open and wastes the other seven, and then a beat can take 0.7 s. Looping canyons of 100 arcs opened in about 0.25 s, or 0.35 s with that setting. An Undo in the canyon of 4,240 arcs takes about 0.03 s.

## The rules
These are proved, whatever is built, set or removed, and whenever. app.stet, game.stet, history.stet and `World`'s world.stet are in site/src, and the rest are in site/src/rules.

| Rule | Where |
|-|-|
| No two eggs land on one trampoline on the same beat. | `no_two_eggs_meet` in timetable.stet |
| No egg breaks. Each one in the air has a chain of hops from its nest to its own basket, and there's a trampoline under every bounce that it has still to make. | `Timetable`, `no_egg_breaks` in relay.stet, and `has_its_own_ends` in canyon.stet |
| An arc takes 5 beats, and one more for each 30 units of its length or part of that. None is longer than 450 units, and a longer one is never quicker. | `flight_time` and `longer_is_never_quicker` in canyon.stet, and `Network` |
| Each hop takes exactly its flight time, so no egg waits in midair. | `Timetable` |
| Each launch books a chain of free landings that follows the arcs, and that the cogs allow its hen. No other such chain that leaves on that beat would arrive sooner, given the flights that were already booked. | `World.tick`, `Relay.launch_all` and `Relay.launch` |
| No launch books a slot that's kept for another hen at the time. | `World.tick`, and `takes_no_kept_slot` in relay.stet |
| Once a beat's launches are over, no waiting egg has a free chain that the cogs allow it. | `World.tick` and `Relay.launch_all` |
| A beat's work always ends, and so does each search for a chain, however the cogs are set. A search can't panic, short of running out of stack or memory. | `World.tick`, and `earliest_flight` in routing.stet |
| A booked flight stays as it is until it arrives, and the counts of eggs laid and delivered never fall. | every method of `World` and of `Relay` |
| Every egg that was laid is in its nest, in the air or delivered. It leaves its nest only by being launched, and is delivered just when its flight ends. | `Relay`, with its `lay`, `launch_all` and `advance` |
| A removed trampoline takes no new bookings, and stays just as long as it has one. | `Relay` and `Relay.remove` |
| Placing, removing, linking, cutting, moving or setting a cog makes that change and no other, and touches no egg. A new trampoline is all open. | `World.apply`, `Change.apply`, `Setting.apply`, and `Network` with its methods |
| A move neither makes nor loses a trampoline, an arc or a setting. | `move_keeps_everything` in changes.stet |
| A change is refused just when it would add an arc that can't be flown or is there already, is a move that doesn't take a trampoline to a bare peg, sets a peg whose trampoline is missing or leaving, or shares a cog that's on no hen's route. Then nothing changes. The preview gets the same verdict. | `World.apply`, `Change.apply` and `Change.refusal` |
| A layout or a saved canyon builds just its trampolines, with their settings, and those of its arcs that can be flown, and touches no egg. The list that's made for saving builds the same canyon again. Keeping that list in the browser is only tested. | `World.build`, and blueprint.stet |
| A canyon opens at beat 80 if it has up to 100 arcs, and otherwise at beat 0. Each time that a dense canyon is run, it moves on one beat at most. That a frame runs it just once is only tested. | `World.new`, and every method of `World` |
| A change or a layout that's followed at once by Undo leaves just the trampolines, arcs and slots that were there before it. One that's refused, or leaves everything as it was, doesn't count. | `undo_takes_back_a_change`, `undo_takes_back_a_layout`, `History.apply` and `History.build` in history.stet, and `Network.is_same_as` |
| Neither the toolbar's Undo nor a toast's touches an egg, and each starts a save. What it saves, and that your next visit opens that, is only tested. | `History.undo` and `History.go_back_to`, game.stet and app.stet |
| When a tab takes up another tab's change, its toolbar's Undo forgets all that came before. That it does so before it saves, and then makes its own unsaved changes again, is only tested. | `History.catch_up` and `History.can_undo` |
| A layout, or the Undo on its toast, replaces your canyon only if it's an unchanged layout or you've agreed. It's proved that the page checks or asks first. That it checks the right canyon is only tested. | app.stet, and `is_ready_made` in layouts.stet |
| A trampoline is marked as overbooked just when it lies on a route of a hen whose eggs are waiting, and this beat and the next seven are each booked or kept for another hen. That holds after every beat and every change. | `overbooked` in congestion.stet, and `World` |
| A hen's warning is "No route" just when no arcs lead to her basket. It's "Shut out" just when some do, but the cogs would allow her no chain on any beat, even in an empty sky. | `warning` in ways.stet |

**Where the proofs stop.**
- They're about one `World`, which holds the canyon and its eggs, and one `History` of its changes. By the claims in app.stet, the page calls `World.new` only in `game.opening_world`, and lands or launches eggs only in `World.tick`. That game.stet never swaps the world or the history for a new one, or for an earlier copy, is only tested.
- That a beat ends doesn't say how soon. The times above were only measured.
- Apart from the search and `flight_time`, no code is proved never to panic. Its indexes and sums are checked as it runs, and the rules are about the calls that return.

**The rest is only tested.**
- Where the stops are, and so that no hop takes under 8 beats. The tests try every pair.
- That the page's frames and buttons move the beat on, how many eggs the hens lay, and that they take turns.
- That with every slot open, each egg takes the very chain that it took before there were settings. The tests compare five layouts and a dense canyon with checksums from then.
- That the board and the hint show the warnings for the canyon as it is now, and the board's counts.
- That further presses of Undo go back in order, as far as 50 changes. history.tests compares that with a plain list, in random play.
- That a toast's Undo goes back to just before its layout, where the toolbar's goes on from, and when the toast goes.
- That each change is saved, and that Undo's button and keys work just when they should.
- That a frame stops catching up after 50 ms.
- That the page doesn't ask before it replaces an unchanged layout.
- What's in sight, in 30 windows, with a mouse and with a touch screen, at the browser's usual size of text, and in 32 with text of 17, 20 and 24 pixels.
- That a tap acts on what's drawn under it, that Cut spares what a second tap would take, and that Enter and Space act only where the hand is drawn.
- That tabs keep each other's work. A save first gives the browser time to pass on any other tab's, which is only known to be enough in Chromium. The scripts in test/ try that with real windows that are busy, stalled or closing.
- That a save outlasts a killed browser, paused or busy. A beat that's already running holds up a change, so a machine whose beats take over four seconds could be too late.
- The reason that's given for a refusal, the layouts and that they're all open, the controls, the browser's storage, and the tune's notes. No test hears the sound.
- That the picture matches the timetable and the settings, and that a trampoline glows when it's marked. The page's tests read pixels for each kind of thing that's drawn. They use Chromium's software GPU, and the page hasn't been tried on a real one.

A claim can be wrong too, so playing.tests compares the world with a slow model of it, after every beat and change. It plays on random networks and the layouts, with all five hens, every kind of change, and cogs that are set at random.

## Other rules
Trampolines stand on the 78 pegs of six cables. A basket takes any number of eggs at once, eggs pass each other in the air, the hens take turns within a beat, and a hen stops laying while 15 are waiting.

## The code
In site/src, start with world.stet, which keeps the beat. rules/ is all in whole numbers, and knows nothing of the page. Its longer lemmas are in rules/proofs. scene/ draws it, with no images, and ui/ has the controls. history.stet makes each change, and keeps it for Undo. game.stet holds the state, saves it, and runs the frames. The scripts in test/ drive the built page in a real Chromium.

The page uses Stet's look, icons, dialog, menus, toasts, tooltips, shortcuts, gestures, undo and data_table, which style.css lays on its side for the board. It leaves extra/zoomable, which enlarges markup and takes drags for panning. Here a drag usually draws an arc, and the canvas has to be drawn again at each zoom.
