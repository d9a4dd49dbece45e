.planner[open] {
  display: flex;
  flex-direction: column;
  gap: 10px;
  width: min(60rem, 100vw - 16px);
  max-width: none;
  height: min(48rem, 100dvh - 16px);
  max-height: none;
  padding: 14px;
  background: var(--paper);
}

.planner > :global(*) { margin: 0; }

header { display: flex; flex-wrap: wrap; align-items: baseline; justify-content: space-between; gap: 2px 12px; }
h2, p { margin: 0; }
.plan-record { font-size: 0.84rem; color: #715a44; }

/* The picture gives up its room before the pieces do. */
canvas { min-height: 0; display: block; width: 100%; height: clamp(110px, min(26vw, 27dvh), 230px); border-radius: 10px; }

/* Only the pieces scroll, so that the picture, the mark and the buttons stay in view while they're edited. */
.editor { flex: 1; min-height: 4.5rem; display: grid; grid-auto-rows: max-content; gap: 12px; margin: 0 -4px; padding: 4px; overflow-y: auto; outline: none; }
.additions { display: flex; flex-wrap: wrap; gap: 6px; }

.shared { flex: none; gap: 2px; font-size: 0.84rem; }

footer { display: flex; flex-wrap: wrap; align-items: end; justify-content: end; gap: 6px; margin: 0; }
.caution { flex: 1 1 100%; font-weight: 600; }
.refusal { color: #b3261e; }
.replacing { color: #8a4b00; }

/* Keep my trees has its room even while it's hidden, so that the slider doesn't jump as it's dragged. */
.mark { flex: 1 1 21rem; display: grid; grid-template-columns: minmax(0, 22rem) 8rem; justify-content: space-between; align-items: end; gap: 10px; }
.mark button { padding-inline: 0; }
.choices { display: flex; gap: 6px; }

@media (max-width: 340px) {
  .mark :global(label) { font-size: 0.875rem; }
}

/* On a phone held sideways, the pieces are beside the picture. */
@media (max-height: 520px) and (min-width: 540px) {
  .planner[open] { display: grid; grid-template: auto minmax(0, 1fr) / minmax(19rem, 3fr) minmax(0, 2fr); gap: 6px 10px; padding: 8px 10px; }
  .editor { grid-area: 1 / 1 / 3; min-height: 0; }
  canvas { height: 100%; }
  .shared, footer { grid-column: 1 / -1; }
  .shared { display: flex; flex-flow: row; align-items: center; gap: 10px; }
  .shared span { max-width: 40%; }
  .shared input { flex: 1; min-width: 0; min-height: 2rem; height: 2rem; }
  .mark { flex-basis: 19rem; }
}
