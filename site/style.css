@import "stet/look";
@palette { color: #ffc457 }

/* Text and controls grow with the browser's text, until the window is only --across rem wide or
   --down rem high. The arrangements at the end of this file set those two. */
:root {
  --edge: 0.7rem;
  font-size: min(1rem, max(16px, min(100vw / var(--across), 100dvh / var(--down))));
}
html, body { margin: 0; height: 100%; overflow: hidden; background: #231a38; }
canvas { position: fixed; inset: 0; width: 100%; height: 100%; touch-action: none; cursor: crosshair; }
canvas:focus-visible { outline: 3px solid #ffc457; outline-offset: -3px; }
.no-gpu { position: fixed; inset: 45% 1rem auto; text-align: center; }

/* The header and the footer lie over the canyon, and let the pointer through to it. The camera
   fits the stops between the two, so their heights mustn't depend on the hint or the tool. */
main > header, main > footer {
  position: fixed;
  color: #fff3df;
  pointer-events: none;
  user-select: none;
}
main > header {
  inset: 0 0 auto;
  display: flex;
  justify-content: space-between;
  gap: 0.4rem 1rem;
  padding: var(--edge) 1.1rem 0.15rem;
  text-shadow: 0 1px 6px #1b1436cc;
}
main > footer {
  inset: auto 0 0;
  display: grid;
  grid-template-rows: 1lh auto;
  place-items: end center;
  gap: 0.35rem;
  padding: 0.15rem 0.5rem var(--edge);
}

h1 { margin: 0; font: italic 700 1.6rem/1.2 Georgia, "Times New Roman", serif; white-space: nowrap; }

/* Notes hang below the header, in the sky between the rims, where there are no stops. */
.notes {
  position: absolute;
  inset: 100% clamp(8px, 50% - 13.5rem, 14%) auto;
  display: flex;
  flex-wrap: wrap;
  justify-content: center;
  align-items: start;
  gap: 0.3rem;
}
.notes > * { flex: 0 1 27rem; min-width: 0; }

#keys, .pinch { display: none; margin: 0; font-size: 0.78rem; line-height: 1.25; text-align: center; }
canvas:focus-visible ~ header #keys { display: block; }
/* Beside the slots, it would shift them just as a press took the focus from the canyon. */
.notes .slots + #keys { display: none; }

.scoreboard { display: flex; gap: 1.2rem; margin: 0; text-align: right; white-space: nowrap; }
.scoreboard div { display: block; min-width: 3.6rem; }
.scoreboard dt { font-size: 0.68rem; letter-spacing: 0.08em; text-transform: uppercase; color: inherit; }
.scoreboard dd { margin: 0; font-size: 1.3rem; font-weight: 600; line-height: 1.1; font-variant-numeric: tabular-nums; }

.toolbar { display: flex; flex-wrap: wrap; justify-content: center; gap: 0.4rem; }
.toolbar > [role="group"] {
  display: flex;
  align-items: center;
  gap: 2px;
  padding: 3px;
  border: 1px solid #e0b06044;
  border-radius: 0.7rem;
  background: #1c1429e6;
  pointer-events: auto;
}
.toolbar [role="group"] > button { color: inherit; }
.toolbar [role="group"] > button[aria-pressed="true"] { color: #2a1a08; background: #ffc457; }
.toolbar input { margin: 0 0.5rem; }

.hint { margin: 0; padding: 0 0.7rem; border-radius: 0.7rem; text-align: center; background: #1c142999; }
dialog, .toast, .floating-panel:not([role="tooltip"]) { background: #231a38; }
/* A toast takes the title's place. */
main:has(.toast) h1 { visibility: hidden; }
.toasts { --toasts-inset: var(--edge) auto auto 0.5rem; padding: 0; }
.toast { margin-block: 0 0.5rem; padding-block: 0.3rem; }

.help h2 { outline: none; }
.help .shortcuts { display: grid; grid-template-columns: 1fr 1fr; gap: 0 2rem; }

.hen-red { --hen: #ff5a4f; }
.hen-yellow { --hen: #ffd23e; }
.hen-green { --hen: #5fe08a; }
.hen-blue { --hen: #4fc3ff; }
.hen-violet { --hen: #e2a0ff; }
.hen-none { --hen: transparent; }
.swatch { width: 0.8em; height: 0.8em; border: 1px solid; border-radius: 50%; background: var(--hen); }

/* A note is wide and low, to fit above the top cable. */
.note {
  display: grid;
  height: clamp(3.1rem, 13.5dvh, 6rem);
  border-radius: 0.3rem;
  font-size: 0.75rem;
  line-height: 1.25;
  white-space: nowrap;
  color: #3a2618;
  background: #fff3df;
  box-shadow: 0 2px 10px #1b143688;
  text-shadow: none;
  pointer-events: auto;
}
.note h2 { margin: 0; font: italic 700 0.95rem/1 Georgia, serif; color: inherit; }

/* Only a ticket's list scrolls, by whole rows. */
.ticket {
  grid-template: minmax(0, 1fr) / 6fr 5fr;
  gap: 0.2rem 0.6rem;
  padding: 0.125rem 0.2rem 0.125rem 0.5rem;
  border-left: 0.5rem solid var(--hen);
  user-select: text;
}
.ticket :is(dl, dt, dd) { display: block; margin: 0; font: inherit; color: inherit; }
.ticket dd { font-weight: 700; }
.ticket ol {
  margin: 0;
  padding: 0 0.3rem;
  overflow-y: auto;
  scrollbar-width: thin;
  scrollbar-color: #3a261888 transparent;
  scroll-snap-type: y mandatory;
  background: #3a261812;
}
.ticket :is(li, dl > div) { display: flex; justify-content: space-between; gap: 0.4rem; margin: 0; }
.ticket li { scroll-snap-align: start; }
.ticket li:last-child { scroll-snap-align: end; }
.ticket .punched { opacity: 0.5; text-decoration: line-through; }

.slots { grid-template: minmax(0, 1fr) minmax(0, 2fr) / 1fr; gap: 3px; padding: 4px; }
.slots > div { display: flex; gap: inherit; }
.slots h2 { flex: 1; align-self: center; padding-left: 0.2rem; }
.slots ol { display: grid; grid-template-columns: repeat(4, minmax(0, 1fr)); gap: inherit; margin: 0; padding: 0; }
.slots li { display: grid; min-height: 0; margin: 0; }
.slots [role="menu"] { font-size: 0.875rem; }
.slots > div > button, .slots li > button {
  justify-content: start;
  gap: 0.3em;
  width: auto;
  height: auto;
  min-width: 0;
  min-height: 0;
  padding: 0 0.35rem;
  border: 1px solid #3a261866;
  border-radius: 0.25rem;
  font: inherit;
  color: inherit;
  background: var(--hen, #3a261818);
  box-shadow: none;
}
.slots > div > button:focus-visible, .slots li > button:focus-visible { outline: 2px solid #3a2618; outline-offset: -1px; }

/* The table lies on its side, with a column for each hen, since six rows wouldn't fit. */
.board { padding: 2px 0.3rem; white-space: normal; }
.board .hens, .board :is(table, thead, tbody, tr, th, td, th *) { all: unset; outline: revert; }
.board :is(thead, tbody, tr) { display: contents; }
.board table {
  display: grid;
  grid-template: repeat(3, auto) / 4.2rem repeat(5, minmax(0, 1fr));
  grid-auto-flow: column;
  align-items: center;
  gap: 0 2px;
  height: 100%;
}
.board td { text-align: center; font-variant-numeric: tabular-nums; }
.board b { display: block; border-radius: 0.2rem; background: var(--hen); }
.board strong { display: block; font-size: 0.92em; font-weight: 700; color: #b3140a; }

/* ## Arrangements
   A window is roomy, narrow or low, and each of those has one block here. The toolbar's forms come
   after them, and last is what large text changes.

   These edges are in px, so that the window alone chooses. By rem, larger text would choose a
   smaller window's arrangement, and make some things smaller. */

/* Roomy: 640 by 640 and up. The header's one row takes nearly 40rem, which is 640px with text of 16.
   A note is 13.5% of the height, so 37rem down gives it 5rem, which the board's rows just fit. */
:root { --across: 40; --down: 37; }

/* Narrow: under 640 wide. The header takes two rows, and the hint may take two lines. It's made for
   448 by 640, which with text of 16 is 28rem by 40. */
@media (width < 640px) {
  :root { --across: 28; --down: 40; }
  main > header { flex-direction: column; align-items: center; }
  main > footer { grid-template-rows: 2lh auto; }

  /* On an upright phone, it's in the sky whenever nothing else is. */
  @media (orientation: portrait) {
    canvas:not(:focus-visible) ~ header .notes:not(:has(.note)) .pinch { display: block; font-size: 0.9rem; }
  }

  /* A note's 27rem and its margins no longer fit, so it's taller instead. This goes down to 360px,
     which is 22.5rem. */
  @media (width < 448px) {
    :root { --across: 22.5; }
    .scoreboard div { min-width: 3.2rem; }
    .scoreboard dt { letter-spacing: 0.02em; }
    .note { height: 6.4rem; }
    .ticket { grid-template: auto minmax(0, 1fr) / 1fr; padding-right: 0.5rem; }
  }
}

/* Low: under 640 high. It goes down to 360px, which is 22.5rem. A window that's narrow too is
   smaller than README.md allows for, and gets some of each. */
@media (height < 640px) {
  .toast { font-size: 0.85rem; line-height: 1.15; }

  /* A note is too low for the slots' three rows, or for the board's warnings to have their own. */
  @media (width >= 448px) {
    .slots { grid-template: minmax(0, 1fr) / 9.6rem 1fr; gap: 1px; padding: 1px; }
    .slots > div { display: grid; grid-template: 1fr 1fr / 3.8rem 1fr 2.5rem; }
    .slots h2, .slots > div > button:last-child { grid-column: span 2; }
    .slots h2 { font-size: 0.85rem; }
    .slots > div > button { justify-content: center; padding: 0; }
    .board { font-size: 0.7rem; white-space: nowrap; }
    .board table { grid-template-columns: auto repeat(5, minmax(0, 1fr)); }
    .board strong { display: inline; }
  }

  /* A second row of the toolbar would come out of the canyon. So --across is the width of its one
     row, from the table below, with a little to spare. */
  @media (width >= 640px) { :root { --across: 40; --down: 22.5; } }
  @media (width >= 896px) { :root { --across: 57; } }
  @media (pointer: coarse) and (width >= 768px) { :root { --across: 48; } }
  @media (pointer: coarse) and (width >= 1056px) { :root { --across: 66; } }
}

/* ## The toolbar's forms
   A touch screen has larger buttons. Each form fits one row from the width that's given, with text
   of 16. The rows were measured in Chromium, with the footer's padding.

                                       One row    Fits from    --across
     Icons, or squeezed for touch      39.2rem    640px        40
     Icons, for touch                  46.5rem    768px        48
     Words, with the short slider      54.2rem    896px        57
     Words, with the long slider       55.2rem    1056px       57
     Words, for touch                  64.7rem    1056px       66

   From 1056px the toolbar is whole. Below that, it gives up one thing at a time. */
.toolbar input { width: 5.5rem; }

@media (width < 1056px) {
  .toolbar input { width: 4.5rem; }

  /* A roomy window keeps the words, even in two rows, if it's wider than an upright tablet. That's
     exactly 768px, so this one edge has <=. A low window keeps them only in one row. */
  @media (width <= 768px) or ((height < 640px) and ((width < 896px) or (pointer: coarse))) {
    .toolbar .word { display: none; }
  }

  /* In a narrow or a low window, a touch screen's buttons are squeezed to save a row. */
  @media (pointer: coarse) and (width < 768px) and ((width < 640px) or (height < 640px)) {
    .toolbar [role="group"] > button { width: 2.25rem; min-width: 0; padding-inline: 0; }
    .toolbar input { width: 3.5rem; }
  }
}

/* ## Large text
   Here a rem is the browser's size of text, whatever :root makes of it. So these two edges are 768px
   and 640px with text of 16, and move out to 1152px and 960px with text of 24. They can, since they
   shrink no text and no control. */
@media (width < 48rem) {
  .scoreboard { gap: 0.5rem; text-align: center; }
}

/* Toasts go side by side, since a second row would hide the top hen, and there's room for only
   one note. */
@media (height < 40rem) {
  :root { --edge: 0.3rem; }
  .notes .note + #keys { display: none; }
  .toasts { width: auto; }
  :has(> .toast) { display: flex; flex-direction: row; align-items: start; gap: 0.3rem; }
  .toast { margin: 0; }
}
