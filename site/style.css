@import "stet/look";
@palette { color: #7fb4e8; gray: cool; buttons: ink }

/* This matches the bench that the GPU draws round the dish. */
body { margin: 0; background: #0a0e16; }

.lab { display: grid; height: 100dvh; }
.stage { position: relative; min-width: 0; min-height: 0; }
#dish { position: absolute; inset: 0; width: 100%; height: 100%; touch-action: none; }
.no-gpu { position: absolute; inset: 45% 1rem auto; text-align: center; }
