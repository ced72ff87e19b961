@import "stet/look";
@palette { color: #ffc457 }

/* The window's size in pixels chooses how things are arranged, so larger text makes nothing smaller.
   Each arrangement needs so many rem across and down, and the rem stops growing when they fill it. */
:root {
  --across: 40;
  --down: 37;
  --edge: 0.7rem;
  font-size: min(1rem, max(16px, min(100vw / var(--across), 100dvh / var(--down))));
}
html, body { margin: 0; height: 100%; overflow: hidden; background: #231a38; }
canvas { position: fixed; inset: 0; width: 100%; height: 100%; touch-action: none; cursor: crosshair; }
canvas:focus-visible { outline: 3px solid #ffc457; outline-offset: -3px; }
.no-gpu { position: fixed; inset: 45% 1rem auto; text-align: center; }

/* The header and the footer lie over the canyon, and let the pointer through to it. The camera
   fits the stops between the two, so their heights mustn't depend on the hint or the tool. */
main > header, main > footer {
  position: fixed;
  color: #fff3df;
  pointer-events: none;
  user-select: none;
}
main > header {
  inset: 0 0 auto;
  display: flex;
  justify-content: space-between;
  gap: 0.4rem 1rem;
  padding: var(--edge) 1.1rem 0.15rem;
  text-shadow: 0 1px 6px #1b1436cc;
}
main > footer {
  inset: auto 0 0;
  display: grid;
  grid-template-rows: 1lh auto;
  place-items: end center;
  gap: 0.35rem;
  padding: 0.15rem 0.5rem var(--edge);
}

h1 { margin: 0; font: italic 700 1.6rem/1.2 Georgia, "Times New Roman", serif; white-space: nowrap; }

/* Notes hang below the header, in the sky between the rims, where there are no stops. */
.notes {
  position: absolute;
  inset: 100% clamp(8px, 50% - 13.5rem, 14%) auto;
  display: flex;
  flex-wrap: wrap;
  justify-content: center;
  align-items: start;
  gap: 0.3rem;
}
.notes > * { flex: 0 1 27rem; min-width: 0; }

#keys, .pinch { display: none; margin: 0; font-size: 0.78rem; line-height: 1.25; text-align: center; }
canvas:focus-visible ~ header #keys { display: block; }
/* Beside the slots, it would shift them just as a press took the focus from the canyon. */
.notes .slots + #keys { display: none; }

.scoreboard { display: flex; gap: 1.2rem; margin: 0; text-align: right; white-space: nowrap; }
.scoreboard div { display: block; min-width: 3.6rem; }
.scoreboard dt { font-size: 0.68rem; letter-spacing: 0.08em; text-transform: uppercase; color: inherit; }
.scoreboard dd { margin: 0; font-size: 1.3rem; font-weight: 600; line-height: 1.1; font-variant-numeric: tabular-nums; }

.toolbar { display: flex; flex-wrap: wrap; justify-content: center; gap: 0.4rem; }
.toolbar > [role="group"] {
  display: flex;
  align-items: center;
  gap: 2px;
  padding: 3px;
  border: 1px solid #e0b06044;
  border-radius: 0.7rem;
  background: #1c1429e6;
  pointer-events: auto;
}
.toolbar [role="group"] > button { color: inherit; }
.toolbar [role="group"] > button[aria-pressed="true"] { color: #2a1a08; background: #ffc457; }
.toolbar input { width: 5.5rem; margin: 0 0.5rem; }

.hint { margin: 0; padding: 0 0.7rem; border-radius: 0.7rem; text-align: center; background: #1c142999; }
dialog, .toast, .floating-panel:not([role="tooltip"]) { background: #231a38; }
/* A toast takes the title's place. */
main:has(.toast) h1 { visibility: hidden; }
.toasts { --toasts-inset: var(--edge) auto auto 0.5rem; padding: 0; }
.toast { margin-block: 0 0.5rem; padding-block: 0.3rem; }

.help h2 { outline: none; }
.help .shortcuts { display: grid; grid-template-columns: 1fr 1fr; gap: 0 2rem; }

.hen-red { --hen: #ff5a4f; }
.hen-yellow { --hen: #ffd23e; }
.hen-green { --hen: #5fe08a; }
.hen-blue { --hen: #4fc3ff; }
.hen-violet { --hen: #e2a0ff; }
.hen-none { --hen: transparent; }
.swatch { width: 0.8em; height: 0.8em; border: 1px solid; border-radius: 50%; background: var(--hen); }

/* A note is wide and low, to fit above the top cable. */
.note {
  display: grid;
  height: clamp(3.1rem, 13.5dvh, 6rem);
  border-radius: 0.3rem;
  font-size: 0.75rem;
  line-height: 1.25;
  white-space: nowrap;
  color: #3a2618;
  background: #fff3df;
  box-shadow: 0 2px 10px #1b143688;
  text-shadow: none;
  pointer-events: auto;
}
.note h2 { margin: 0; font: italic 700 0.95rem/1 Georgia, serif; color: inherit; }

/* Only a ticket's list scrolls, by whole rows. */
.ticket {
  grid-template: minmax(0, 1fr) / 6fr 5fr;
  gap: 0.2rem 0.6rem;
  padding: 0.125rem 0.2rem 0.125rem 0.5rem;
  border-left: 0.5rem solid var(--hen);
  user-select: text;
}
.ticket :is(dl, dt, dd) { display: block; margin: 0; font: inherit; color: inherit; }
.ticket dd { font-weight: 700; }
.ticket ol {
  margin: 0;
  padding: 0 0.3rem;
  overflow-y: auto;
  scrollbar-width: thin;
  scrollbar-color: #3a261888 transparent;
  scroll-snap-type: y mandatory;
  background: #3a261812;
}
.ticket :is(li, dl > div) { display: flex; justify-content: space-between; gap: 0.4rem; margin: 0; }
.ticket li { scroll-snap-align: start; }
.ticket li:last-child { scroll-snap-align: end; }
.ticket .punched { opacity: 0.5; text-decoration: line-through; }

.slots { grid-template: minmax(0, 1fr) minmax(0, 2fr) / 1fr; gap: 3px; padding: 4px; }
.slots > div { display: flex; gap: inherit; }
.slots h2 { flex: 1; align-self: center; padding-left: 0.2rem; }
.slots ol { display: grid; grid-template-columns: repeat(4, minmax(0, 1fr)); gap: inherit; margin: 0; padding: 0; }
.slots li { display: grid; min-height: 0; margin: 0; }
.slots [role="menu"] { font-size: 0.875rem; }
.slots > div > button, .slots li > button {
  justify-content: start;
  gap: 0.3em;
  width: auto;
  height: auto;
  min-width: 0;
  min-height: 0;
  padding: 0 0.35rem;
  border: 1px solid #3a261866;
  border-radius: 0.25rem;
  font: inherit;
  color: inherit;
  background: var(--hen, #3a261818);
  box-shadow: none;
}
.slots > div > button:focus-visible, .slots li > button:focus-visible { outline: 2px solid #3a2618; outline-offset: -1px; }

/* The table lies on its side, with a column for each hen, since six rows wouldn't fit. */
.board { padding: 2px 0.3rem; white-space: normal; }
.board .hens, .board :is(table, thead, tbody, tr, th, td, th *) { all: unset; outline: revert; }
.board :is(thead, tbody, tr) { display: contents; }
.board table {
  display: grid;
  grid-template: repeat(3, auto) / 4.2rem repeat(5, minmax(0, 1fr));
  grid-auto-flow: column;
  align-items: center;
  gap: 0 2px;
  height: 100%;
}
.board td { text-align: center; font-variant-numeric: tabular-nums; }
.board b { display: block; border-radius: 0.2rem; background: var(--hen); }
.board strong { display: block; font-size: 0.92em; font-weight: 700; color: #b3140a; }

@media (width < 1056px) {
  .toolbar input { width: 4.5rem; }
}

@media (width <= 768px) {
  .toolbar .word { display: none; }
}

/* This only closes gaps, so it can go by the size of the text. */
@media (width < 48rem) {
  .scoreboard { gap: 0.5rem; text-align: center; }
}

/* The header takes two rows, and the hint may take two lines. */
@media (width < 640px) {
  :root { --across: 28; --down: 40; }
  main > header { flex-direction: column; align-items: center; }
  main > footer { grid-template-rows: 2lh auto; }
}

/* On an upright phone, it's in the sky whenever nothing else is. */
@media (width < 640px) and (orientation: portrait) {
  canvas:not(:focus-visible) ~ header .notes:not(:has(.note)) .pinch { display: block; font-size: 0.9rem; }
}

@media (width < 448px) {
  :root { --across: 22.5; }
  .scoreboard div { min-width: 3.2rem; }
  .scoreboard dt { letter-spacing: 0.02em; }
  .note { height: 6.4rem; }
  .ticket { grid-template: auto minmax(0, 1fr) / 1fr; padding-right: 0.5rem; }
}

/* Toasts go side by side, since a second row would hide the top hen, and there's room for only
   one note. That goes by the size of the text too. */
@media (height < 40rem) {
  :root { --edge: 0.3rem; }
  .notes .note + #keys { display: none; }
  .toasts { width: auto; }
  :has(> .toast) { display: flex; flex-direction: row; align-items: start; gap: 0.3rem; }
  .toast { margin: 0; }
}

@media (height < 640px) {
  .toast { font-size: 0.85rem; line-height: 1.15; }

  /* The toolbar has to keep to one row, and it's wider where it has words or larger buttons. */
  @media (width >= 640px) { :root { --down: 22.5; } }
  @media (width >= 896px) { :root { --across: 57; } }
  @media (pointer: coarse) and (width >= 768px) { :root { --across: 48; } }
  @media (pointer: coarse) and (width >= 1056px) { :root { --across: 66; } }
}

/* A note is too low there for the slots' three rows, or for the board's warnings to have their own. */
@media (height < 640px) and (width >= 448px) {
  .slots { grid-template: minmax(0, 1fr) / 9.6rem 1fr; gap: 1px; padding: 1px; }
  .slots > div { display: grid; grid-template: 1fr 1fr / 3.8rem 1fr 2.5rem; }
  .slots h2, .slots > div > button:last-child { grid-column: span 2; }
  .slots h2 { font-size: 0.85rem; }
  .slots > div > button { justify-content: center; padding: 0; }
  .board { font-size: 0.7rem; white-space: nowrap; }
  .board table { grid-template-columns: auto repeat(5, minmax(0, 1fr)); }
  .board strong { display: inline; }
}

/* With its words, the toolbar would take a second row from the canyon. */
@media (height < 640px) and ((width < 896px) or ((pointer: coarse) and (width < 1056px))) {
  .toolbar .word { display: none; }
}

/* So would buttons as wide as a touch screen's usually are. */
@media (pointer: coarse) and (width < 768px) and ((height < 640px) or (width < 640px)) {
  .toolbar [role="group"] > button { width: 2.25rem; min-width: 0; padding-inline: 0; }
  .toolbar input { width: 3.5rem; }
}
