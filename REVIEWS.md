# Reviews
Both bugs below have since been fixed. So have the larger text, the killed browser and the second tap with Cut, which were for the owner to decide.

## 2027-01-08, of 5a18874
One bug was found. The times are from the built page in Chromium, with a software GPU.

### Bug: a busy window saves over a change that another made seconds before
**Input.** Save this canyon of 929 arcs, and open it in two windows, A and B, that are both in sight.
- Every peg has a trampoline.
- The arcs run from each nest but Damson's to every peg in reach, between every two pegs that are 18 or more beats apart, both ways, and from cable 1, peg 10 to all five baskets.
- On cable 1, peg 10, slot 1 is open and the other seven are kept for Damson.

Pause A. In B, feed every hen, and let it run to beat 55. Cut cable 6, peg 1 in A. One second later, cut cable 6, peg 2 in B.

**Right answer.** Both trampolines are gone. README.md says that what you've built is kept and is the same in every tab, and allowed a loss only if two tabs save "within a few milliseconds".

**What it did.** A's cut was saved, and then lost: peg 1's trampoline came back, and only peg 2's was gone. Neither window said so, A's Undo was disabled, and B's Undo didn't bring the cut back. That happened in 13 of 14 tries at one second, and in 1 of 3 at two seconds, where the saves were 2.4 s apart. The 4,240 arcs of opening.tests, with every slot open, lost 1 of 3 when the cuts were 0.3 s apart. The Carousel lost nothing at 0.3 s, and nor did a paused empty canyon at 0.02 s.

### For the owner to decide
README.md names each of these gaps but the last. Each was seen.
1. **Larger text hides the canyon.** With the browser's text at 20 px in place of 16, on a touch screen of 640 by 360, the hens' board and the hint cover nearly all of it. At 360 by 640, the hint lies over pegs and the scoreboard runs off the window.
2. **A beat can take longer than the 0.7 s that README.md gives.** In the canyon above, one took 1.8 s as the sky filled, and input waits for it. Looping canyons of 100 arcs with that setting took 0.5 to 1 s to load.
3. **Your own canyon is easily given up for good.** Choose a layout, agree and reload, and it's gone. One change in another tab also puts it beyond the toolbar's Undo. The question says only "Only one canyon is kept."
4. **A hen can starve.** In Bottleneck, move cable 1, peg 4 to peg 3. After 2,000 beats with the hens fed, the board shows no deliveries for Poppy, and no warning. Share evenly on the middle trampoline cures it.
5. **An egg can arrive long after one that left later.** On the Carousel, one arrived 303 beats after a later egg of the same hen.
6. **A toast's Undo differs from what the ticket may have meant.** It works while the help is open. It also goes if you pick another layout and answer "Keep it", though nothing has changed. After a change in another tab, that toast was the only way back to your own canyon.

### Tried, with nothing wrong
- **Undo:** 1,600 random steps on the page, against a plain list, with every tool that changes the canyon, layouts, toasts, reloads and a second tab. Ctrl+Z on the slider, in menus, with Caps Lock and with a Russian keyboard. Ctrl+Z under the help or a question, wherever the focus went.
- **Bookings:** 4,356 launches on 40 random networks, amid changes, settings and Undo, against a search that was written for this review. Each was the earliest, no two eggs met, no waiting egg had a chain, and each removed trampoline stayed just as long as it was booked.
- **Saving:** a frozen tab, one brought back by Back, full storage, and saved text that was cut short, out of range or repeated.
- **Sight and touch:** 190 windows, with a mouse and with a touch screen, and with each note open. Two-finger taps, canceled touches, and a tap that closes a menu.
- **Size:** four dense canyons for 1,500 beats each, with flights booked nearly 10,000 beats ahead, and then a cut, a layout and Undo.

Not tried: a real GPU, a Mac, any other browser, and the sound.

## 2027-01-08, of 0d77d03
This looked where the review above didn't, and found one small bug. The code is unchanged since then, so that review's bug is still open, and is the worse of the two. Everything was tried on the built page in Chromium, with a software GPU.

### Bug: under Cut, Enter or Space cuts an arc of Poppy's that nobody pointed at
**Input.** Open a saved Bottleneck, and do either of these.
- **By the keys.** Press C, Tab to the canyon, and press → seven times. The hand is on cable 1, peg 7, and the hint says "Remove this trampoline." Press ? for the help, Escape to close it, and then Enter.
- **By the mouse.** Choose Cut, and click the trampoline on cable 1, peg 7. Without moving the mouse, press Space, as someone might to pause.

**Right answer.** The key acts where the hand was left, or else cuts nothing. README.md says that the arrows move the hand, which is what takes hold. The player never took it to Poppy's nest, and the page doesn't show it there.

**What it did.** It cut the arc from Poppy's nest to cable 1, peg 4, and saved that. By the keys, the trampoline stayed, and Poppy had no route on the next visit. Before the press no hand was drawn and no arc was marked, and afterward the hint didn't mention her. Undo brings the arc back, if the player notices before leaving the page.

The same happened after going to a cog's slots, the toolbar or another browser tab and back, and with the mouse resting on Pause after a click on the canyon. A click and then Space cut one of Poppy's arcs in each of the five layouts that have any.

### For the owner to decide
Each was seen. README.md names none of them, though it says of the second that a tap acts on what's drawn under it.
1. **A browser that's killed loses recent work, without a word.** Ten trampolines were placed 2 s apart, and Chromium was then killed. All ten were gone on the next visit in 3 of 3 tries when the kill came 10 s after the last one, in 2 of 4 at 30 s, and in neither of 2 at 70 s. Closing it normally lost nothing. README.md says only that what you've built is kept.
2. **A second tap with Cut can take an unrelated arc.** A trampoline that's been cut is still drawn while it's booked, which invites another tap. In Braid, a double click also cut another arc at 11 of the 27 trampolines. On cable 1, peg 2, it took the one from Bluebell's nest to cable 5, peg 4. Even a single tap on the very bottom of a cog or the tip of a bed can cut a nearby arc in place of the trampoline.
3. **On an upright phone, a shaky tap builds an arc.** At 360 by 640, a finger that landed on cable 5, peg 5 and slid 6 px down placed two trampolines and linked them. From near the edge of a peg's reach, 3 px did it. Cut takes a slide of 10 px as a tap.
4. **Without WebGPU, the unseen canyon can still be changed.** Under "This page needs a browser with WebGPU", clicking on the blank page placed a trampoline and saved it.

### Tried, with nothing wrong
- **What's shown, against a model that was written for this review:** 6,860 beats on 98 random canyons with random cogs, each swapped in from another tab while eggs flew. That compared the glow, the rims, the faint trampolines, each landing egg with its pin, "No route" and "Shut out", the hint, the scoreboard, the board's waiting eggs and its total of deliveries. It also covered 196 presses of Share evenly, about half with a Turn, and whose ticket opened for 362 tapped eggs.
- **Sound, as measured and not heard:** the number of notes on each of those beats. On a fed Loom at the top tempo it never clipped, and it was silent when paused or off.
- **A long run:** 105,000 beats of a fed Loom, with 1.58 million eggs delivered. Memory stayed level, and the scoreboard's numbers never overlapped in six windows, though by the end they ran 2 px off each side at 360 wide.
- **Input:** Escape, Tab, the help, another tool, the wheel and the right button in mid-drag. A drag that ends outside the window, a pinch whose fingers meet, and Ctrl+Shift+Z and Ctrl+Y, which undo nothing. A layout's toast outlasts five refusals.
- **The browser:** a crash of the GPU process, from which the page recovered. After a second, Chromium gave it no GPU, and it said so. Blocked storage, which it reports. Windows from 1 by 1 to 9,000 by 900.
- **Size:** with 4,299 arcs and the relay paused, the page's own work took under 30 ms a frame with each tool.

Not tried: a real GPU, a real phone, a Mac, any other browser, and a screen reader.
