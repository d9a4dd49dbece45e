header { display: flex; flex-wrap: wrap; align-items: baseline; justify-content: space-between; gap: 2px 12px; }
h2, p { margin: 0; }
.plan-record, .to-clear { font-size: 0.84rem; color: #715a44; }

/* Only the pieces scroll, so that the picture and the buttons stay in view while they're edited. */
.editor { flex: 1; display: grid; grid-auto-rows: max-content; gap: 12px; margin: 0 -4px; padding: 4px; overflow-y: auto; outline: none; }
.piece { flex: 1; min-width: 0; display: grid; grid-template-columns: auto 1fr auto; align-items: center; gap: 4px 10px; }
.remove { grid-column: 3; }
.to-clear { line-height: 1.15; }
.half-widths { grid-column: 1 / -1; display: grid; grid-template-columns: repeat(auto-fit, minmax(max(6.2rem, 17%), 1fr)); gap: 2px 12px; }
.half-widths small { grid-column: 1 / -1; color: #715a44; }
.half-widths input { min-width: 0; }
.half-widths label { gap: 0; font-size: 0.78rem; font-weight: 400; white-space: nowrap; }
.additions { display: flex; flex-wrap: wrap; gap: 6px; }
.mark { max-width: 22rem; }

footer { display: flex; flex-wrap: wrap; align-items: center; justify-content: end; gap: 6px; margin: 0; }
.refusal { flex: 1 1 18rem; color: #b3261e; font-weight: 600; }

canvas { flex: none; display: block; width: 100%; height: clamp(110px, min(26vw, 27dvh), 230px); border-radius: 10px; }
.shared { flex: none; gap: 2px; font-size: 0.84rem; }
