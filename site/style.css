@import "stet/look";

@palette { color: #ffc24b }

:root {
  --ink: #151226;
  --cream: #fff6e5;
  --faint: #b9b4d4;
  --gold: #ffc24b;
  --whorl: #d9b3ff;
  --parting: #66e0ff;
  --panel: rgb(255 255 255 / 0.06);
  --line: rgb(255 255 255 / 0.14);
  --radius: 10px;
  --font-heading: "Iowan Old Style", "Palatino Linotype", Palatino, Georgia, serif;
}

body { background: var(--ink) }

/* The frame */

.studio {
  --spotlight: 48% 46dvh;
  --left: 15rem;
  --right: 18rem;
  display: grid;
  grid-template:
    "title stage desk" auto
    "count stage desk" 1fr
    / var(--left) minmax(0, 100dvh) var(--right);
  justify-content: center;
  min-height: 100dvh;
  padding-inline: 1.25rem;
  color: var(--cream);
  background: radial-gradient(circle at var(--spotlight), #35507a 0, #252a55 38vmin, var(--ink) 85vmin);
}

.studio > header { grid-area: title; padding-top: 1.5rem }

h1 { font-size: 2.6rem; font-weight: 700; line-height: 1; letter-spacing: -0.02em }
h1, .desk h2 { margin-block: 0 }
h1 em { color: var(--gold) }
.intro { margin-top: 1rem; font-size: 1rem; color: var(--faint) }
.tools { display: flex; gap: 0.5rem; margin-top: 1rem }

.stage {
  grid-area: stage;
  position: relative;
  align-self: center;
  width: 100%;
  aspect-ratio: 1;
  touch-action: none;
  user-select: none;
  cursor: grab;
}

.stage:active { cursor: grabbing }
.stage canvas { position: absolute; inset: 0; width: 100%; height: 100% }

/* It's in a corner of the stage, so that nothing moves when it comes or goes. */
#tint-key {
  position: absolute;
  top: max(0px, 8% - 2rem);
  left: clamp(0px, 10% - 1.5rem, 4%);
  width: 7.6em;
  margin: 0;
  font-size: clamp(0.7rem, 2.2vmin, 1rem);
  line-height: 1.3;
  pointer-events: none;
}

#tint-key mark { padding: 0 0.2em; border-radius: 3px; color: inherit; background: rgb(20 90 255 / 0.7) }

/* The count of cowlicks */

.count { grid-area: count; display: grid; align-content: end; gap: 1.25rem; padding-block: 1.5rem }

.tally {
  display: grid;
  grid-template-columns: 1fr auto 1fr auto 1fr;
  padding: 0.75rem;
  border: 1px solid var(--line);
  border-radius: var(--radius);
  background: var(--panel);
  font-size: 0.85rem;
  text-align: center;
}

.tally b { display: block; font: 700 2.2rem / 2.5rem var(--font-heading) }
.tally i { font: 1.3rem / 2.5rem var(--font-heading); color: var(--faint) }
.whorls { color: var(--whorl) }
.partings { color: var(--parting) }

.mirror { display: grid; justify-items: center; gap: 0.9rem; margin: 0 }

.mirror canvas {
  width: min(11rem, 24dvh);
  aspect-ratio: 1;
  border-radius: 50%;
  background: linear-gradient(135deg, #6d86ad, #2c3563 45%, #46588a 55%, #20244a);
  box-shadow: 0 0 0 4px var(--gold), 0 0 0 6px #8a5a1c;
}

.mirror figcaption { font: italic 1rem var(--font-heading); color: var(--faint) }

/* The desk beside the stage */

.desk { grid-area: desk; display: flex; flex-direction: column; gap: 0.9rem; padding-block: 1.5rem }
.desk > header { display: flex; align-items: center; gap: 0.25rem; user-select: none }
.desk > header button { flex: none }

/* The row has to hear a press that begins while "Ready!" is disabled (src/state/ready.stet). */
.ready:disabled { pointer-events: none }

/* The score's words can take two lines in the height of one, so the buttons push nothing down. */
.desk > header h2 { display: flex; flex: 1; align-items: center; gap: 0.35rem; white-space: nowrap }
.desk > header small { font-size: 0.8rem; line-height: 1.1; white-space: normal }

h2 { font: 700 1.6rem / 1.15 var(--font-heading); color: var(--gold) }
h2 small { font: 0.85rem var(--font-sans); color: var(--faint) }

h2:focus { outline: none }

.studio button:not(.primary, .plain, .ghost) { border: 1px solid var(--line); background: var(--panel) }
.studio button:not(.primary, .plain):hover { background: var(--line) }

dialog { color: var(--cream); background: #211d3b }
dialog p { color: inherit }
dialog.help { --gap: 0.9rem; width: 72rem; max-width: calc(100vw - 1.5rem) }
.help .columns { column-gap: 2.5rem }

.disaster { --verdict: #ff7b8e }
.passable, .lovely { --verdict: #ffe680 }
.cover { --verdict: #6ff0b0 }

.cameras { display: grid; align-content: start; gap: 0.5rem; min-height: 12.2rem; padding: 0; list-style: none; outline: none }
.cameras li { margin: 0 }

button.camera {
  display: grid;
  grid-template-columns: 1fr auto;
  gap: 0 0.5rem;
  width: 100%;
  padding: 0.55rem 0.8rem;
  border: 1px solid var(--verdict);
  border-radius: var(--radius);
  background: var(--panel);
  text-align: start;
}

button.camera:hover { background: var(--line) }
.forecast { grid-row: 2; color: var(--verdict) }
.countdown { grid-area: 1 / 2 / 3; align-self: center; font: 700 1.7rem var(--font-heading) }
.urgent .countdown { color: var(--verdict) }

.lull { grid-column: 1 / -1; padding: 0.55rem; border: 1px dashed var(--line); border-radius: var(--radius); font: 700 1.2rem var(--font-heading); text-align: center }

/* Its last line goes in a lull, and the stage shouldn't move then. */
.tip { min-height: 3lh; margin: 0; color: var(--faint); text-align: center }

/* The dressing room */

/* It scrolls by itself, so that it doesn't push the mirror and the tally out of the window. */
.studio:not(.shooting) .desk { contain: size; min-height: 14rem; margin-inline: -4px; padding-inline: 4px; overflow-y: auto; scrollbar-width: thin }
.desk > * { flex: none }

.assignments { display: grid; gap: 0.4rem; margin: 0; padding: 0; list-style: none }
.assignments li { position: relative; margin: 0 }

button.assignment {
  display: grid;
  grid-template-columns: 1fr auto;
  gap: 0.1rem;
  width: 100%;
  padding: 0.45rem 0.7rem;
  border: 1px solid var(--line);
  border-radius: var(--radius);
  background: var(--panel);
  line-height: 1.35;
  text-align: start;
}

button.assignment:enabled:hover { background: var(--line) }
button.assignment[aria-pressed="true"] { border-color: var(--gold); box-shadow: 0 0 0 1px var(--gold) }
button.assignment:disabled { border-style: dashed; background: none; color: var(--faint); opacity: 1 }
.assignment b { font-size: 1rem }
.assignment small { grid-column: 1 / 3; font-size: 0.8rem; color: var(--faint) }
.assignment .mark { display: flex; align-items: center; gap: 0.3rem; font-size: 0.8rem }
button.album { position: absolute; inset: auto 0.4rem 0.4rem auto }

.desk h3 { margin: 0; font: 700 1.2rem var(--font-heading); color: var(--gold) }
.lessons { display: grid; gap: 0.8rem; padding: 0; counter-reset: lesson }
.lessons li { position: relative; display: grid; margin: 0; padding-inline-start: 2.4rem; line-height: 1.35 }
.lessons b { font-size: 1rem }
.lessons span { color: var(--faint) }

.lessons li::before {
  counter-increment: lesson;
  content: counter(lesson);
  position: absolute;
  inset-inline-start: 0;
  display: grid;
  place-items: center;
  width: 1.7rem;
  height: 1.7rem;
  border: 1px solid var(--faint);
  border-radius: 50%;
}

.lessons .done::before { content: "✓"; border-color: #6ff0b0; color: var(--ink); background: #6ff0b0 }

.discovery { padding: 0.8rem 1rem; border-radius: var(--radius); color: var(--ink); background: var(--whorl); animation: develop 0.5s ease-out }
.discovery b { display: block; font: 700 1.3rem var(--font-heading) }

.desk > [role="status"]:empty { position: absolute }
.call { display: grid; gap: 0.4rem; color: var(--faint); text-align: center }
.call p { margin: 0 }
button.start { min-height: 3.2rem; font-size: 1.15rem; font-weight: 700 }

/* The theorem's toast, whose first line is its headline. src/views/discovery.stet marks it. */

/* In a wide window it lies over the title, clear of the ball. */
.toasts:has(.theorem) { --toasts-inset: 0 auto auto max(0px, 50vw - 50dvh - 17.5rem); width: 19.5rem; max-width: 100vw; padding: 0.5rem }

/* Stet's notice of a full browser would cover it, so that waits its turn. */
.announcing ~ #notices { display: none }

.toasts .toast:has(.theorem) {
  position: relative;
  width: 100%;
  max-width: none;
  padding: 0.7rem 0.8rem;
  color: var(--ink);
  background: var(--whorl);

  & > span { white-space: pre-line }
  & > span::first-line { font: 700 1.2rem / 1.6 var(--font-heading) }
  & > button { position: absolute; inset: 0.5rem 0.5rem auto auto; border-color: var(--ink); color: inherit }
  & > .toast-dismiss { display: none }
}

/* The portraits */

.stars, .verdict { color: var(--verdict) }

.thumbnails { display: grid; grid-template-columns: repeat(3, 1fr); gap: 0.4rem; margin-top: auto; padding: 0 }

.scrum .thumbnails { grid-template-columns: repeat(6, 1fr) }

.thumbnails li {
  position: relative;
  display: grid;
  place-items: center;
  aspect-ratio: 1;
  margin: 0;
  border: 1px dashed var(--line);
  border-radius: 4px;
  color: var(--faint);
}

.thumbnails li > div { position: absolute; inset: -1px; animation: develop 0.9s ease-out }
.thumbnails canvas { display: block; width: 100%; border-radius: 4px }
.scrum .thumbnails .stars { font-size: 0.75rem }
.thumbnails .stars { position: absolute; inset: auto 0 0; background: rgb(21 18 38 / 0.8); line-height: 1.2; text-align: center }

@keyframes develop { from { scale: 1.3; rotate: -8deg; filter: brightness(3) } }

dialog.contact-sheet { width: 66rem; max-width: calc(100vw - 1.5rem) }
.contact-sheet h2 { font: 700 2rem / 1.1 var(--font-heading) }
.contact-sheet p { font-size: 1rem }
.contact-sheet .outcome { margin-bottom: 0; font-weight: 700 }
.contact-sheet .score { margin-top: 0.2rem }
.won { color: #6ff0b0 }
.unsaved { color: var(--gold) }

/* The two dashed bands are the film's sprocket holes. */
.contact-sheet ol {
  --holes: repeating-linear-gradient(90deg, transparent 0 10px, #4a4670 10px 20px);
  display: grid;
  grid-template-columns: repeat(6, 1fr);
  gap: 0.9rem 0.7rem;
  padding: 1.9rem 0.8rem;
  background: var(--holes) 0 8px / 100% 10px no-repeat, var(--holes) 0 calc(100% - 8px) / 100% 10px no-repeat, #0a0814;
}

.contact-sheet li { display: grid; align-content: start; margin: 0; line-height: 1.3 }
.contact-sheet canvas { width: 100%; margin-bottom: 0.35rem; border-radius: 3px }
.contact-sheet small { color: var(--faint) }

/* Short windows, narrow ones and phones */

@media (max-height: 760px) {
  .thumbnails { grid-template-columns: repeat(4, 1fr) }
  .lessons, .desk, .count { gap: 0.55rem }
  .intro { font-size: 0.9rem }
  button.camera { padding-block: 0.35rem }
  .mirror canvas { width: 19dvh }
}

@media (max-width: 1040px) {
  .studio {
    --spotlight: calc(50% - 9rem) 46dvh;
    grid-template:
      "stage title" auto
      "stage desk" 1fr
      "stage count" auto
      / minmax(0, 100dvh) var(--right);
  }

  .studio > header { display: grid; grid-template-columns: 1fr auto; align-items: center; gap: 0.4rem; padding-top: 0.7rem }
  h1 { font-size: 1.5rem }
  .tools { grid-area: 1 / 2; margin: 0 }
  .tools span, .shooting .intro { display: none }
  .intro { grid-column: 1 / 3; margin: 0; font-size: 0.9rem; line-height: 1.35 }
  .stage { position: sticky; top: 0; align-self: start }
  .desk { gap: 0.55rem; padding-block: 0.7rem }
  .thumbnails { grid-template-columns: repeat(6, 1fr) }
  .count { grid-template-columns: auto 1fr; align-items: center; gap: 1.1rem; padding: 0.4rem 0 0.6rem 6px }
  .mirror canvas { width: 4.2rem }
  .shooting .mirror canvas { width: 7rem }
  .mirror figcaption { display: none }
  .tally { padding-block: 0.3rem }
  .toasts:has(.theorem) { --toasts-inset: auto 0 0 auto }
  .contact-sheet ol { grid-template-columns: repeat(4, 1fr) }
}

@media (max-width: 1040px) and (orientation: portrait), (max-width: 540px) {
  .studio {
    --spotlight: 50% 35dvh;
    grid-template: "title" auto "stage" auto "count" auto "desk" 1fr / minmax(0, max(62dvh, var(--right)));
    padding-inline: 0.75rem;
  }

  .studio.shooting { grid-template-areas: "title" "stage" "desk" "count" }
  .stage { position: relative; justify-self: center; width: min(100% + 1.5rem, 100dvh) }
  .shooting .stage { width: min(100% + 1.5rem, max(100dvh - 15.5rem, 200px)) }
  .studio:not(.shooting) .desk { contain: none }
  .desk > [role="status"], .call { order: -1 }

  /* With no column to spare, it goes to the end of the window that the whorls aren't at. */
  .toasts:has(.theorem) { --toasts-inset: auto 0 0; width: 32rem; margin-inline: auto }
  .toasts:has(.theorem.on-top) { --toasts-inset: 0 0 auto }
}

/* Six cards have to fit in the window with the stage. */
@media (max-width: 1040px), (max-height: 645px) {
  .cameras { grid-template-columns: repeat(2, minmax(0, 1fr)); gap: 0.3rem; min-height: 8.4rem; margin: 0 }
  button.camera { grid-template-columns: minmax(0, 1fr) auto; gap: 0 0.25rem; padding: 0.2rem 0.4rem; font-size: 0.75rem; line-height: 1.35 }
  .camera b { overflow: hidden; text-overflow: ellipsis; white-space: nowrap }
  .forecast { grid-column: 1 / 3; white-space: nowrap }
  .countdown { grid-area: 1 / 2; font-size: 1.05rem; line-height: 1 }
}

@media (max-width: 600px) {
  .contact-sheet ol { grid-template-columns: repeat(2, 1fr) }
}

@media (prefers-reduced-motion: reduce) {
  .thumbnails li > div, .discovery { animation: none }
}
