@import "stet/look";

@palette { color: #b4531f; gray: warm }

.stage { position: relative; }
.stage canvas { display: block; width: 100%; aspect-ratio: 12 / 5; }
