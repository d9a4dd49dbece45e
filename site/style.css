@import "stet/look";

@palette { color: #a8481a; gray: warm }

:root {
  --font-heading: "Iowan Old Style", "Palatino Linotype", Palatino, Georgia, serif;
  --radius: 10px;
  --paper: #f8efdc;
  --ink: #3a2417;
  --water: #1c6f9f;
  --salt: #ab3f5e;
}

html, body, main.light { background: var(--paper); color: var(--ink); }

/* The page is as wide as it can be while the picture and the cards under it still fit the window. */
main {
  display: grid;
  grid-template-columns: minmax(0, 1fr);
  gap: 10px;
  max-width: max(1040px, (100dvh - 205px) * 2.4);
  margin: 0 auto;
  padding: 10px 16px 16px;
}

main > header { display: flex; flex-wrap: wrap; align-items: center; gap: 8px 14px; }
h1 { font-size: 1.6rem; margin: 0 auto 0 0; }

.window { overflow: auto hidden; border-radius: 14px; box-shadow: 0 2px 12px rgb(80 50 20 / 0.25); }
.stage { position: relative; min-width: 660px; overflow: clip; user-select: none; }
.stage canvas { display: block; width: 100%; aspect-ratio: 12 / 5; }

/* A lure's handle covers the lure in the picture as well as the tag below it. */
.lure {
  position: absolute;
  top: 80%;
  bottom: 1%;
  width: 76px;
  translate: -50%;
  display: flex;
  align-items: end;
  justify-content: center;
  scroll-margin-inline: 70px;
  cursor: grab;
  touch-action: none;
  outline: none;
}

.lure.held { cursor: grabbing; z-index: 1; }
.lure-salt.crowded { bottom: calc(1% + 27px); }
.lure-water { --lure: var(--water); }
.lure-salt { --lure: var(--salt); }

.tag {
  display: flex;
  align-items: center;
  gap: 4px;
  padding: 3px 10px;
  border-radius: 99px;
  background: var(--lure);
  color: white;
  font-size: 0.82rem;
  font-weight: 600;
  white-space: nowrap;
  box-shadow: 0 1px 4px rgb(0 0 0 / 0.3);
  transition: scale 0.15s;
}

.tag::before { content: "‹"; opacity: 0.75; }
.tag::after { content: "›"; opacity: 0.75; margin-left: 2px; }
.lure:hover .tag, .lure.held .tag { scale: 1.08; }
.lure:focus-visible .tag { outline: 2px solid white; outline-offset: 1px; }

.bar { display: flex; flex-wrap: wrap; align-items: center; gap: 8px 16px; }
.controls, .extras { display: flex; flex-wrap: wrap; gap: 6px; }
#go { min-width: 9.5rem; }
button:not(.primary, .ghost, .sortable-handle) { background: #fffaf0; box-shadow: 0 1px 2px rgb(80 50 20 / 0.2); }
button[aria-pressed="true"]:not(.primary, .sortable-handle) { background: #ecd3a0; }
.advice { flex: 1 1 22rem; margin: 0; min-height: 2.6em; display: flex; align-items: center; line-height: 1.3; }

.groves { display: flex; flex-wrap: wrap; gap: 2px; }
.groves [aria-current="true"] { background: #ecd3a0; font-weight: 600; }
.record { display: flex; align-items: center; gap: 1px; color: #2f6b35; font-weight: 600; }

/* The picture is a little narrower than the page, to leave the cards room for their warnings. */
.frame { position: relative; }

@media (min-width: 1040px) {
  .frame { justify-self: center; width: min(100%, max(1008px, (100dvh - 262px) * 2.4)); }
  main:has(.plot:nth-child(4)) .frame { width: min(100%, max(1008px, (100dvh - 356px) * 2.4)); }
}

/* The markers have a strip under the picture, since the crowns and handles leave no room in it. It
   keeps its height while the picture can scroll, so that the buttons below stay still. */
.markers { display: flex; align-items: end; gap: 4px; padding-inline: 4px; }

@media (max-width: 659.9px) {
  .markers { height: calc(2.25rem + 4px); }
}

.frame .marker {
  gap: 4px;
  padding-inline: 10px;
  border-radius: 99px;
  background: var(--lure);
  color: white;
  font-size: 0.82rem;
}

.marker-left { order: -1; flex-direction: row-reverse; }
.marker-right { margin-left: auto; }
.marker-right + .marker-right { margin-left: 0; }

/* The banner lies along the grass, so that it hides none of the skyline. */
.triumph {
  position: absolute;
  inset: auto 8px 8px;
  width: fit-content;
  margin: 0 auto;
  display: flex;
  flex-wrap: wrap;
  align-items: center;
  justify-content: center;
  gap: 6px 12px;
  padding: 8px 10px 8px 18px;
  border-radius: 14px;
  background: #fffaf0;
  box-shadow: 0 3px 14px rgb(40 20 10 / 0.4);
}

.triumph h2 { margin: 0; font-size: 1.25rem; }

/* A notice hangs in the sky, clear of the lures, the buttons and the cards. */
.toasts { --toasts-inset: 6rem 1rem auto auto; }

/* On an upright phone, the groves' buttons take two rows. */
@media (max-width: 700px) and (min-height: 521px) {
  .toasts { --toasts-inset: 10rem 1rem auto auto; }
}

.field-guide { width: min(52rem, 100vw - 24px); max-width: none; background: #fffaf0; }
.field-guide header { display: flex; flex-wrap: wrap; justify-content: space-between; align-items: center; gap: 8px; }
.field-guide h2 { margin: 0; }
.field-guide ol { display: grid; gap: 6px; margin: 0; padding-left: 1.3em; }
.field-guide p, .field-guide li { margin: 0; }

.specimens, .field-guide dl.shortcuts {
  display: grid;
  grid-template-columns: repeat(auto-fit, minmax(min(19rem, 100%), 1fr));
  gap: 8px 20px;
  margin: 18px 0 0;
  padding: 0;
}

.specimens li { display: flex; align-items: center; gap: 10px; }
.specimens canvas { flex: none; width: 64px; border-radius: 10px; background: #a9cfdf; }

@media (max-width: 700px) {
  main { padding-inline: 10px; }
  h1 { font-size: 1.35rem; }
  .groves { order: 1; width: 100%; }
  .groves button { flex: none; padding-inline: 8px; }
  .frame { margin-inline: -10px; }
  .window { border-radius: 0; }
  .controls button { flex: 1 1 auto; }
  .tag { padding: 1px 7px; font-size: 0.75rem; }
  .triumph { position: static; margin-top: 8px; box-shadow: none; }
}
