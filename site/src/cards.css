.cards { display: flex; flex-wrap: wrap; gap: 10px; }
ul { display: flex; flex-wrap: wrap; gap: 10px; margin: 0; padding: 0; list-style: none; }

/* The widths don't depend on the words, so that the cards keep still as those change. */
.herd { flex: 3 1 750px; }
.plots { flex: 1 1 200px; }
.plots:has(li + li) { flex-basis: 540px; }
.plots:has(li:nth-child(4)) { flex-basis: 100%; }

li {
  flex: 1 1 0;
  display: grid;
  grid-template-columns: minmax(0, 1fr);
  align-content: start;
  gap: 5px;
  margin: 0;
  padding: 9px 12px;
  border-radius: 12px;
  background: #fffaf0;
  box-shadow: 0 1px 3px rgb(80 50 20 / 0.18);
}

.heading, .progress { display: flex; align-items: center; gap: 7px; white-space: nowrap; }
h2 { margin: 0; font-size: 1.05rem; }
p { margin: 0; font-size: 0.84rem; white-space: nowrap; }
.reach, .work { min-width: 0; overflow: hidden; text-overflow: ellipsis; font-size: 0.78rem; color: #715a44; }

/* These match the reaches that paint/guides.stet draws. */
.giraffe-tall { --tint: #c9a8ff; }
.giraffe-middling { --tint: #ff9f5a; }
.giraffe-calf { --tint: #ffe94f; }
.giraffe { min-width: 243px; }
.giraffe h2 { padding: 0 8px; border-radius: 99px; background: var(--tint); }

.craving { display: flex; margin-left: auto; color: var(--lure); }
.troubled { color: #b3261e; font-weight: 600; }
.count { margin-left: auto; font-size: 0.84rem; font-variant-numeric: tabular-nums; }
.leaves { display: flex; gap: 1px; }
.leaves i { width: 10px; height: 13px; border-radius: 90% 10%; background: #e8dcc3; transition: background 0.3s; }
.leaves .eaten { background: #3f8444; }

.plot { min-width: 172px; }
.plot svg { width: 30px; height: 22px; flex: none; fill: #3f8444; }
.plot path { stroke: #553a28; stroke-width: 60; }
.outgrown, .outgrowing { margin-top: -3px; font-size: 0.78rem; line-height: 1.2; white-space: normal; }
.outgrowing { color: #9a3f12; }
.likeness { margin-left: auto; font-size: 0.8rem; color: #715a44; font-variant-numeric: tabular-nums; }
.likeness b { font-size: 1rem; line-height: 1; color: var(--ink); }
.gauge { flex: 1; position: relative; height: 9px; margin: 4px 0; border-radius: 9px; background: #e8dcc3; }
.gauge span { display: block; height: 100%; border-radius: inherit; background: #d39a3a; transition: width 0.3s; }
.gauge i { position: absolute; top: -3px; bottom: -3px; width: 2px; background: var(--ink); }
.finished { background: #eef6dc; }
.finished .gauge span { background: #3f8444; }
