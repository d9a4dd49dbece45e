.piece { flex: 1; min-width: 0; display: grid; grid-template-columns: auto 1fr auto; align-items: center; gap: 4px 10px; }
.to-clear { font-size: 0.84rem; line-height: 1.15; color: #715a44; }
.remove { grid-column: 3; }
.half-widths { grid-column: 1 / -1; display: grid; grid-template-columns: repeat(auto-fit, minmax(max(6.2rem, 17%), 1fr)); gap: 2px 12px; }
.half-widths small { grid-column: 1 / -1; color: #715a44; }
.half-widths :global(label) { font-size: 0.78rem; font-weight: 400; }
