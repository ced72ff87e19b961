# Reviews

## 2027-01-08, of 5a18874
One bug was found. The times are from the built page in Chromium, with a software GPU.

### Bug: a busy window saves over a change that another made seconds before
**Input.** Save this canyon of 929 arcs, and open it in two windows, A and B, that are both in sight.
- Every peg has a trampoline.
- The arcs run from each nest but Damson's to every peg in reach, between every two pegs that are 18 or more beats apart, both ways, and from cable 1, peg 10 to all five baskets.
- On cable 1, peg 10, slot 1 is open and the other seven are kept for Damson.

Pause A. In B, feed every hen, and let it run to beat 55. Cut cable 6, peg 1 in A. One second later, cut cable 6, peg 2 in B.

**Right answer.** Both trampolines are gone. README.md says that what you've built is kept and is the same in every tab, and allowed a loss only if two tabs save "within a few milliseconds".

**What it did.** A's cut was saved, and then lost: peg 1's trampoline came back, and only peg 2's was gone. Neither window said so, A's Undo was disabled, and B's Undo didn't bring the cut back. That happened in 13 of 14 tries at one second, and in 1 of 3 at two seconds, where the saves were 2.4 s apart. The 4,240 arcs of opening.tests, with every slot open, lost 1 of 3 when the cuts were 0.3 s apart. The Carousel lost nothing at 0.3 s, and nor did a paused empty canyon at 0.02 s.

### For the owner to decide
README.md names each of these gaps but the last. Each was seen.
1. **Larger text hides the canyon.** With the browser's text at 20 px in place of 16, on a touch screen of 640 by 360, the hens' board and the hint cover nearly all of it. At 360 by 640, the hint lies over pegs and the scoreboard runs off the window.
2. **A beat can take longer than the 0.7 s that README.md gives.** In the canyon above, one took 1.8 s as the sky filled, and input waits for it. Looping canyons of 100 arcs with that setting took 0.5 to 1 s to load.
3. **Your own canyon is easily given up for good.** Choose a layout, agree and reload, and it's gone. One change in another tab also puts it beyond the toolbar's Undo. The question says only "Only one canyon is kept."
4. **A hen can starve.** In Bottleneck, move cable 1, peg 4 to peg 3. After 2,000 beats with the hens fed, the board shows no deliveries for Poppy, and no warning. Share evenly on the middle trampoline cures it.
5. **An egg can arrive long after one that left later.** On the Carousel, one arrived 303 beats after a later egg of the same hen.
6. **A toast's Undo differs from what the ticket may have meant.** It works while the help is open. It also goes if you pick another layout and answer "Keep it", though nothing has changed. After a change in another tab, that toast was the only way back to your own canyon.

### Tried, with nothing wrong
- **Undo:** 1,600 random steps on the page, against a plain list, with every tool that changes the canyon, layouts, toasts, reloads and a second tab. Ctrl+Z on the slider, in menus, with Caps Lock and with a Russian keyboard. Ctrl+Z under the help or a question, wherever the focus went.
- **Bookings:** 4,356 launches on 40 random networks, amid changes, settings and Undo, against a search that was written for this review. Each was the earliest, no two eggs met, no waiting egg had a chain, and each removed trampoline stayed just as long as it was booked.
- **Saving:** a frozen tab, one brought back by Back, full storage, and saved text that was cut short, out of range or repeated.
- **Sight and touch:** 190 windows, with a mouse and with a touch screen, and with each note open. Two-finger taps, canceled touches, and a tap that closes a menu.
- **Size:** four dense canyons for 1,500 beats each, with flights booked nearly 10,000 beats ahead, and then a cut, a layout and Undo.

Not tried: a real GPU, a Mac, any other browser, and the sound.
