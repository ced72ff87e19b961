# Egg Relay Canyon

Five hens on one rim of a canyon send their eggs to matching baskets on the other, by trampoline. A trampoline takes one egg a beat and nothing can wait in midair, so an egg stays in its nest until it can book every bounce. Balloons carry off the full baskets, and a day lasts four minutes. It's written in Stet, and drawn in the browser by WebGPU.

    stet run      # serves it at http://127.0.0.1:8080
    stet prove    # proves the rules
    stet test     # runs the tests, which need Chromium

## What you can do
- **Build.** Tap a peg to place a trampoline, or drag between a nest, pegs and a basket to link them. An arc runs one way, and takes from 8 to 20 beats by its length. Loops are allowed, and eggs circle in them to pass the time.
- **Move** a trampoline with its arcs, or **cut** a trampoline or an arc.
- **Follow** an egg, and read its ticket.
- **Feed** a hen by tapping her, and see whether your canyon keeps up. The pins on a trampoline's cog are its bookings. It glows when it's booked solid and lies on the route of a hen whose eggs are waiting.
- Start from one of six layouts, change the tempo, step a beat at a time, zoom in, or turn on the music box, which plays the landings. What you've built is kept for your next visit.

## The rules
These are proved, whatever is built or removed, and whenever. The files are in site/src/rules.

| Rule | Where |
|-|-|
| No two eggs land on one trampoline on the same beat. | `no_two_eggs_meet` in timetable.stet |
| No egg breaks. Each one in the air has a chain of hops from its nest to its own basket, and there's a trampoline under every bounce that it has still to make. | `Timetable`, and `no_egg_breaks` in relay.stet |
| Each hop takes exactly its flight time, so no egg waits in midair. | `Timetable` |
| A launch books a chain of free landings along the arcs, and no such chain that leaves on that beat arrives sooner, however long it is. | `Relay.launch` |
| Once a beat's launches are over, no waiting egg has such a chain. | `Relay.launch_all` |
| A removed trampoline takes no new bookings, and stays just as long as it has one. | `Relay` and `Relay.remove` |
| Placing, removing, linking and cutting never change a flight that's booked. | those four methods of `Relay` |
| Every egg that was laid is in its nest, in the air or delivered. | `Relay` |

The rest is only tested:
- That an arc's length gives the right number of beats, and that the search for a chain always ends and never panics.
- That the page runs the landings, the laying and the launches on each beat.
- The hens' moods, the layouts, which trampolines glow, the controls, saving, and the tune's notes. No test hears the sound.
- That the picture matches the timetable. The page's tests read pixels for each kind of thing that's drawn. They use Chromium's software GPU, and the page hasn't been tried on a real one.

## Where the brief was silent
- An egg leaves on the first beat that it has any chain, and "earliest" is among the chains that leave then. It may take a long way round, though waiting a beat would have got it there sooner.
- Nothing promises that the hens get equal shares. They take turns within a beat, but one who's farther from a shared trampoline books it sooner, and can shut the others out until she slows down.
- Trampolines stand on the 78 pegs of six cables. A basket takes any number of eggs at once, eggs pass each other in the air, and a hen stops laying while 15 are waiting.

## The code
In site/src, start with world.stet, which keeps the beat. rules/ is all in whole numbers, and knows nothing of the page. scene/ draws it, with no images, and ui/ has the controls. game.stet holds the state and runs the frames.

The page uses Stet's look, icons, dialog, menus, toasts, tooltips, shortcuts and gestures. It leaves extra/zoomable, which enlarges markup and takes drags for panning. Here a drag usually draws an arc, and the canvas has to be drawn again at each zoom.
