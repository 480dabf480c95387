@import "stet/look";
@palette { color: #7fb4e8; gray: cool; buttons: ink }

/* This matches the bench that the GPU draws round the dish. */
body { margin: 0; background: #0a0e16; }

:root { --font-size: 14px; --hairline: #1d2636; }

.lab { display: grid; grid-template-columns: 18.5rem 1fr 17.5rem; grid-template-rows: 100dvh; background: none; }

/* The panels */
.panel { display: flex; flex-direction: column; gap: 1.25rem; padding: 1.25rem; overflow-y: auto; scrollbar-width: thin; }
.panel section { display: grid; gap: 0.6rem; }
.panel p { margin: 0; }
h1 { margin: 0 0 0.2rem; font: italic 500 1.6rem/1.15 Georgia, "Times New Roman", serif; }
h2 { margin: 0; font-size: 0.7rem; font-weight: 600; letter-spacing: 0.09em; text-transform: uppercase; color: #8b99b0; }

.lessons [role=tablist] { display: grid; grid-template-columns: 1fr 1fr; gap: 0.3rem; padding: 0; border: 0; box-shadow: none; overflow: visible; }
.lessons [role=tab] { justify-content: center; margin: 0; padding: 0.4rem 0.2rem; border: 1px solid var(--hairline); border-radius: 0.45rem; font-size: 0.8rem; box-shadow: none; }
.lessons [role=tab][aria-selected=true] { color: #0a0e16; background: #dfe8f5; }
.lessons [role=tabpanel] { min-height: 6em; margin: 0; padding: 0; color: #c3cddd; }
.changed { padding-left: 0.6em; border-left: 3px solid; font-weight: 600; color: #fff3cb; }

/* It stays on the page while it's empty, so that a screen reader hears it fill. */
.changed:empty { position: absolute; border: 0; }

.toolbox [role=group] { display: grid; grid-auto-flow: column; grid-auto-columns: 1fr; gap: 0.2rem; }
.toolbox button { flex-direction: column; gap: 0.25rem; height: auto; min-width: 0; padding: 0.5rem 0 0.35rem; border: 1px solid var(--hairline); font-size: 0.7rem; background: none; }
.toolbox svg { width: 1.15rem; height: 1.15rem; }
.lab button[aria-pressed=true] { color: #0a0e16; background: #dfe8f5; }
.hint { min-height: 3em; font-size: 0.8rem; }

.panel .pipette { gap: 0.3rem; }
.pipette > button { margin-top: 0.4rem; }
.portion { display: grid; grid-template-columns: 3.4rem 1fr 1.3rem 1fr 2.3rem; gap: 0.35rem; align-items: center; font-size: 0.8rem; }
.portion small { grid-column: span 2; padding-left: 0.5rem; font-size: 0.75rem; color: #8b99b0; }
.portion button { color: inherit; font-weight: 600; text-align: left; }
.portion span { color: #c3cddd; font-variant-numeric: tabular-nums; }
.portion input { width: 100%; min-width: 0; height: 1.2rem; margin: 0; appearance: none; color: inherit; background: linear-gradient(#334057 0 0) center / 100% 2px no-repeat; }
.portion input::-webkit-slider-runnable-track { height: 0.85rem; background: none; }
.portion input::-webkit-slider-thumb { appearance: none; width: 0.85rem; height: 0.85rem; margin: 0; border: 0; border-radius: 50%; background: currentColor; box-shadow: none; }
.portion input::-moz-range-thumb { width: 0.85rem; height: 0.85rem; border: 0; background: currentColor; }
.portion.unused { opacity: 0.5; }

.mutations .segmented { width: 100%; }
.panel label { font-size: 0.8rem; font-weight: 400; }
.segmented button { flex: 1; }
.controls { display: flex; gap: 0.35rem; justify-content: space-between; align-items: center; }
.controls button { padding-inline: 0.55rem; white-space: nowrap; }

.figures { display: grid; grid-template-columns: 2fr 3fr 3fr; margin: 0; }
.figures dt { font-size: 0.75rem; font-weight: 400; color: #8b99b0; }
.figures dd { margin: 0; font-size: 1.25rem; font-variant-numeric: tabular-nums; }

.chart { width: 100%; height: 7.5rem; border-radius: 0.45rem; background: #121a28; }
.legend { display: grid; grid-template-columns: repeat(5, 1fr); gap: 0.4rem; margin: 0; padding: 0; list-style: none; }
.legend li { margin: 0; padding-top: 0.2rem; border-top: 3px solid; font-variant-numeric: tabular-nums; }
.legend small { display: block; }
#founders span { white-space: nowrap; }

.panel .runs { flex: none; gap: 0.2rem; max-height: 10.2rem; overflow-y: auto; scrollbar-width: thin; }
.run { display: grid; grid-template-columns: 1fr 2.5rem; align-items: center; text-align: right; outline-offset: -2px; }
.run div { display: flex; border-radius: 0.2rem; overflow: hidden; }
.run span { height: 0.7rem; }

.touched b { display: inline-block; width: 1.5em; border-radius: 50%; text-align: center; color: #0a0e16; background: white; }
.story, .shares p { color: #c3cddd; }
#microscope { display: block; width: 100%; min-width: 0; height: 11rem; border-radius: 0.45rem; }

/* The dish */
.stage { grid-area: 1 / 2; position: relative; min-width: 0; min-height: 0; overflow: hidden; }
#dish { position: absolute; inset: 0; width: 100%; height: 100%; touch-action: none; cursor: crosshair; }
.no-gpu { position: absolute; inset: 45% 1rem auto; text-align: center; }

#dish:focus-visible { outline-offset: -2px; }
#dish:not(:focus-visible) ~ :is(.crosshair, #dish-keys) { display: none; }
#dish-keys { position: absolute; inset: 0.5rem 1rem auto; width: fit-content; margin: 0 auto; padding: 0.1em 0.7em; border-radius: 1em; font-size: 0.8rem; background: #0a0e16d0; pointer-events: none; }
.crosshair { position: absolute; width: 16px; height: 16px; translate: -50% -50%; border: 2px solid white; border-radius: 50%; box-shadow: 0 0 0 2px #000a, inset 0 0 0 1px #000a; pointer-events: none; }

/* The name of a trial's dish and the way back lie over the stage's corners. */
#opened { grid-area: 1 / 2; z-index: 1; align-self: start; display: flex; gap: 0.5rem; justify-content: space-between; align-items: center; padding: 0.5rem; outline: 0; pointer-events: none; }
#opened p { margin: 0; padding: 0.1em 0.5em; border-radius: 0.45rem; font: italic 500 1.5rem/1.3 Georgia, "Times New Roman", serif; background: #0a0e16d0; }
#opened button { flex: none; pointer-events: auto; }
#opened.waiting + .stage { opacity: 0.25; }
#opened + .stage #dish-keys { top: 3.25rem; }

/* A tag is a point on its cell, with the words floating beside it. */
.tag { position: absolute; width: 2px; height: 2px; margin: -1px; pointer-events: none; }
.tag span { position: absolute; margin: 1px; border-radius: 1em; font-size: 12px; font-weight: 600; text-align: center; white-space: nowrap; color: #0a0e16; background: white; box-shadow: 0 1px 6px #000a; }
.tag.meeting span { background: #fff3cb; }
.tag.founder span { font-weight: 400; color: white; background: #0a0e16d0; }

/* A trial has the whole width below the bench, and its words grow with the window for a projector. */
.panel .trial-buttons { gap: 0.3rem; }
.trial-buttons > div:first-child { display: flex; gap: 0.35rem; }
.trial-buttons button { flex: 1; }
.progress { display: grid; gap: 0.2em; color: #c3cddd; font-variant-numeric: tabular-nums; }
.progress .outdated { color: #fff3cb; }
.progress progress { width: 100%; }

#trial { grid-column: 1 / -1; display: grid; align-content: start; gap: 0.9em; min-width: 0; min-height: 100dvh; padding: 1em 1.5em 2em; border-top: 1px solid var(--hairline); outline: 0; font-size: max(14px, 1.15vw); }
#trial :is(h2, h3, p, ol, li) { margin: 0; padding: 0; }
#trial > header { display: flex; flex-wrap: wrap; gap: 0.5em 1em; align-items: center; min-height: 2.6em; }
#trial h2 { margin-right: auto; font: italic 500 1.6em/1.15 Georgia, "Times New Roman", serif; letter-spacing: 0; text-transform: none; color: inherit; }
#trial h3 { font-size: 1.1em; }
#trial .progress small { font-size: 1em; }

.trays { display: grid; grid-template-columns: 1fr 1fr; gap: 1em 2em; }
.tray hgroup { display: flex; flex-wrap: wrap; gap: 0 0.8em; align-items: baseline; margin-bottom: 0.4em; }
.tray hgroup p { font-size: 1em; color: #c3cddd; }
.tray ol { display: grid; grid-template-columns: repeat(10, minmax(0, 1fr)); gap: 0.3em; list-style: none; }
.tray li > * { position: relative; display: block; width: 100%; font-size: inherit; line-height: 1.2; text-align: center; }
.tray canvas, .to-come::before { display: block; width: 100%; aspect-ratio: 1; height: auto; box-sizing: border-box; border: 1px solid #4a5a75; border-radius: 50%; }
.to-come::before { content: ""; margin-bottom: 0.96em; border: 1px dashed #334057; }
.tray :is(button:hover, [aria-current=true]) canvas { outline: 2px solid white; }
.tray small { display: block; font-size: 0.8em; line-height: 1.2; color: #8b99b0; }
.tray b { position: absolute; inset: 0 0 1.2em; display: grid; place-content: center; padding: 0 12%; border-radius: 50%; font-size: 0.8em; line-height: 1.1; white-space: normal; background: #0a0e16a0; }

.standings, .standings :is(table, thead, tr, th, td) { font-size: inherit; background: none; }
.standings :is(th, td) { min-width: 0; padding: 0.3em 0.6em; vertical-align: top; }
.standings td:has(.dots) { width: 38%; }
.standings th { white-space: normal; }
.entry { line-height: 1.55; font-variant-numeric: tabular-nums; }
.entry :is(strong, span) { display: block; }
.entry.color { min-width: 5em; }
.entry.verdict { min-width: 8.5em; }
.entry small { font-size: 0.8em; color: #8b99b0; }
.entry p { white-space: nowrap; }
.entry p small { display: inline-block; width: 4.3em; }
.entry.color strong, .entry :is(.better, .worse) { color: var(--dye); }
.entry .unclear { font-weight: 400; }
.entry.dots { padding: 0 1em 0 4.5em; }
.lane { position: relative; height: 1.55em; box-sizing: border-box; border-block: 0.4em solid transparent; background: linear-gradient(90deg, #334057 1px, transparent 0) 0 0 / calc(25% - 0.25px) 100% border-box; }
.lane small { position: absolute; top: 50%; left: -5.6em; translate: 0 -50%; white-space: nowrap; }
.lane i { position: absolute; width: 0.6em; height: 0.6em; box-sizing: border-box; translate: -50% -50%; border-radius: 50%; background: var(--dye); opacity: 0.85; }
.lane.of-controls i { border: 0.12em solid var(--dye); background: none; }
.scale { position: relative; height: 0.9em; line-height: 1; }
.scale small { position: absolute; translate: -50%; white-space: nowrap; }
.explanation { display: grid; grid-template-columns: repeat(auto-fit, minmax(16em, 1fr)); gap: 1em 2em; }
.explanation p { color: #c3cddd; }

/* In their usual corner, toasts would cover the zoom buttons and the microscope. */
@media (min-width: 961px) {
  .toasts { --toasts-inset: auto auto 1rem 19.5rem; }
}

@media (max-height: 820px) {
  .panel { gap: 0.75rem; padding-block: 0.75rem; }
  .panel section { gap: 0.4rem; }
  .panel .pipette { gap: 0; }
  .lessons [role=tab] { height: auto; min-height: 0; padding-block: 0.2rem; }
  .chart { height: 5rem; }
  #microscope { height: 9rem; }
}

/* On a narrow screen, the panels' sections line up in one column under the dish. */
@media (max-width: 960px) {
  .lab { display: flex; flex-direction: column; gap: 1rem; padding: 1rem; }
  .panel { display: contents; }
  .panel > * { order: 5; }
  .panel > hgroup { order: 0; }
  #opened { order: 1; align-self: stretch; margin-bottom: -1rem; padding-inline: 0; }
  .stage { order: 1; height: min(100vw, 75dvh); margin-inline: -1rem; }
  .panel > .toolbox { order: 2; }
  .panel > :is(.controls, .trial-buttons) { order: 3; }
  .panel > .kinship { order: 4; }
  #trial { order: 6; padding-inline: 0; }
  .trays { grid-template-columns: 1fr; }
}

/* The dots need the room, and their labels name the same two lines. */
@media (48rem < width <= 960px) {
  .entry p small { width: 0; font-size: 0; }
  .standings td:has(.dots) { width: 45%; }
}

/* This is where the table's rows become cards. */
@media (max-width: 48rem) {
  #trial .standings td { flex: 1 1 100%; width: auto; padding: 0.2em 0; }
  #trial .standings td:has(.mean, .leads, .losses) { flex: 1 1 auto; }
  #trial .standings td:has(.dots, .mean, .leads, .losses)::before { display: block; float: none; width: auto; margin: 0; font-size: 0.8em; color: #c3cddd; }
  .entry.color :is(strong, span) { display: inline; }
  .entry p { font-size: 0.9em; }
}

@media (max-width: 560px) {
  .tray ol { grid-template-columns: repeat(5, minmax(0, 1fr)); }
}
