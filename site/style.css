@import "stet/look";

@palette { color: #f2b544; gray: warm }

html, body, main { height: 100%; margin: 0; overflow: hidden; }

.meadow { position: relative; height: 100%; background: #2c4a2c; }
.meadow canvas { position: absolute; inset: 0; width: 100%; height: 100%; touch-action: none; }
.no-gpu { position: absolute; inset: 40% 1rem auto; }
