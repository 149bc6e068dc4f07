@import "stet/look";

@palette { color: #ffc247; gray: cool }

html, body {
  height: 100%;
  overflow: hidden;
  background: #04050f;
}

#sky {
  position: fixed;
  inset: 0;
  width: 100%;
  height: 100%;
  touch-action: none;

  /* The crosshair shows that it has the focus. */
  outline: none;
}

:root {
  --radius: 12px;
  --font-heading: "Iowan Old Style", "Palatino Linotype", Palatino, Georgia, serif;
  --glass: rgb(14 15 36 / 0.8);
  --glass-edge: 1px solid rgb(255 255 255 / 0.11);
}

#sky.tool-pen { cursor: crosshair }
#sky:is(.tool-words, .tool-stamp) { cursor: copy }
#sky.tool-eraser { cursor: cell }
#sky.watching { cursor: default }

/* The top bar */

.top-bar {
  position: fixed;
  inset: 0 0 auto;
  display: flex;
  align-items: center;
  gap: 4px;
  height: 58px;
  padding: 0 14px 0 22px;
  user-select: none;

  h1 {
    order: -2;
    margin: 0 auto 0 0;
    font-size: 1.35rem;
    font-weight: 500;
    line-height: 1.05;
    white-space: nowrap;
  }

  em { color: var(--primary-text) }
}

/* The strip of pictures. Its width is fixed, so that its buttons stay put as pictures come and go. */

.strip {
  --tile: 46px;

  order: -1;
  flex: none;
  display: flex;
  justify-content: space-between;
  width: calc(10 * var(--tile) + 8px);
  margin-right: auto;

  [role="tablist"], [role="tabpanel"] { display: flex; gap: 0; margin: 0; padding: 0; border: 0 }
  [role="tablist"] { overflow: visible; background: none; box-shadow: none }
  [role="tabpanel"] { width: calc(5 * var(--tile)) }

  button {
    position: relative;
    flex: auto;
    flex-direction: column;
    gap: 2px;
    min-width: 0;
    height: 42px;
    min-height: 0;
    margin: 0;
    padding: 0;
    font-size: min(0.66rem, var(--tile) * 0.31);
  }

  [role="tab"] {
    flex: none;
    width: calc(var(--tile) - 3px);
    margin-right: 3px;
    border: 1px solid rgb(255 255 255 / 0.22);
    border-radius: 8px;
    background: var(--glass);

    &[aria-selected="true"] { border-color: #ffc247; box-shadow: 0 0 0 1px #ffc247; color: #ffc247 }
    svg { position: absolute; inset: 3px 3px 9px; width: calc(100% - 6px); height: 28px; overflow: visible }
    path { fill: none; stroke-width: 1px; stroke-linecap: round; vector-effect: non-scaling-stroke }
    small { position: absolute; bottom: 2px; left: 4px; font-size: 0.66rem; line-height: 1; color: inherit }
  }
}

/* The dock, which lets the pointer through to the sky wherever it has no panel */

.dock {
  position: fixed;
  inset: auto 10px max(14px, env(safe-area-inset-bottom));
  display: grid;
  grid-template-columns: minmax(0, 1fr);
  justify-items: center;
  gap: 8px;
  pointer-events: none;
  user-select: none;
}

.panel {
  display: flex;
  align-items: center;
  gap: 6px 16px;
  max-width: 100%;
  padding: 8px;
  border: var(--glass-edge);
  border-radius: 18px;
  background: var(--glass);
  box-shadow: 0 8px 30px rgb(0 0 0 / 0.4);
  pointer-events: auto;
}

.tools, .inks { display: flex; align-items: center; gap: 2px }

.tools button {
  flex-direction: column;
  gap: 3px;
  width: 58px;
  height: 50px;
  padding: 0;
  font-size: 0.72rem;

  svg { width: 18px; height: 18px }
}

.panel .ghost[aria-pressed="true"] { background: rgb(255 255 255 / 0.13); color: white }

.swatch {
  width: 32px;
  height: 32px;
  padding: 5px;
  border: 2px solid transparent;
  border-radius: 50%;
  background: currentColor content-box;

  &[aria-pressed="true"] { padding: 3px; border-color: currentColor; box-shadow: 0 0 14px -3px }
}

.hint {
  margin: 0;
  padding: 2px 12px;
  border-radius: 12px;
  font-size: 0.875rem;
  text-align: center;
  color: #d5d7ee;
  background: rgb(8 8 24 / 0.6);

  &.warning { color: #ffc247; background: #080818 }
}

.tray {
  gap: 10px;
  margin: 0;
  padding: 6px 8px;

  #words { width: 230px; min-width: 0; font-size: 1rem }
  > button { align-self: center; margin: 0 }
  [type="range"] { width: 130px; min-width: 50px }
}

.stamps {
  display: flex;

  button { width: 40px; height: 40px; padding: 0 }
  svg { width: 28px; height: 28px; overflow: visible; fill: none }
  polyline { stroke-width: 1.1px; stroke-linejoin: round; vector-effect: non-scaling-stroke }
}

.launch {
  height: 50px;
  padding-inline: 20px;
  font-size: 1.05rem;
  font-weight: 600;

  &:enabled { background: #ffc247; color: #221500; box-shadow: 0 0 24px -6px #ffc247 }
  &:enabled:hover { background: #ffd376 }
}

.plan-button { height: 50px }

.totals {
  display: grid;
  min-width: 5.4em;
  line-height: 1.25;
  text-align: left;

  small { font-size: 0.92em; color: var(--muted-foreground) }
}

/* The firing plan, which leaves the sky in view */

dialog { background: #0e0f24; border-color: rgb(255 255 255 / 0.11) }

main:has(dialog.plan) :is(.dock, .strip) { opacity: 0 }

/* viewport.stet has the same sizes. */
main:has(dialog.plan) #sky {
  @media (orientation: landscape) { width: calc(100% - 352px) }
  @media (orientation: portrait) { height: 64% }
}

dialog.plan {
  display: flex;
  flex-direction: column;
  gap: 14px;
  padding: 16px 18px;

  &::backdrop { background: none; backdrop-filter: none }
  > :not(.rocket-table), header > * { margin: 0 }
  header, .setting { display: flex; align-items: center; justify-content: space-between }
  p { font-size: 0.875rem }
  .setting { font-size: 0.875rem; font-weight: 500 }
  .segmented button { min-width: 44px }
  .rocket-count input { flex: none; width: 5em; text-align: right }
  .rocket-count small { display: block; scroll-margin-bottom: 8px }
  .rocket-table { flex: 0 1 auto; min-height: 190px; --row-background: #0e0f24 }
  th, td { padding-inline: 8px }

  @media (orientation: landscape) { width: 352px }

  @media (orientation: portrait) {
    height: 36dvh;
    gap: 6px;
    padding-top: 8px;

    p { display: none }
  }
}

.help {
  header { display: flex; align-items: center; justify-content: space-between }
  h2, h3 { margin: 0 }
  h3 { margin-bottom: 8px; font-size: 0.875rem; color: var(--primary-text) }
  .keys { columns: 2; column-gap: 32px; font-size: 0.875rem }
  section { break-inside: avoid }
}

/* Watching a show */

.countdown {
  position: fixed;
  inset: 3vh auto auto 4vw;
  font: 500 clamp(4rem, 17vmin, 10rem) / 1 var(--font-heading);
  font-variant-numeric: lining-nums;
  color: #fff3dc;
  text-shadow: 0 0 0.3em rgb(255 194 71 / 0.55);
  pointer-events: none;

  span { display: block; animation: beat 1s ease-out both }
}

@keyframes beat {
  from { scale: 1.2 }
  to { opacity: 0.45 }
}

.dock .panel { transition: opacity 0.5s }
.dock.resting .panel:not(:hover, :has(input:focus-visible)) { opacity: 0.3 }
.transport { width: 760px; gap: 6px }
.extras { display: flex; align-items: center; gap: 6px }

.timeline {
  flex: 1;
  min-width: 110px;

  input { display: block; width: 100%; margin: 8px 0 0 }

  /* The thumb's middle stops short of each end of the track. */
  .marks { position: relative; height: 16px; margin-inline: 8px }

  button {
    position: absolute;
    translate: -50%;
    padding: 0 6px 6px;
    font-size: 0.72rem;
    color: var(--primary-text);
  }
}

.clock {
  width: 4.9em;
  padding-right: 6px;
  font-size: 0.85rem;
  font-variant-numeric: tabular-nums;
  text-align: right;
  white-space: nowrap;
  color: var(--muted-foreground);
}

.message {
  display: grid;
  max-width: 46rem;
  margin: 0 0 12px;
  font: italic clamp(1.3rem, 4.4vmin, 2.3rem) / 1.2 var(--font-heading);
  text-align: center;
  overflow-wrap: anywhere;
  color: #fff3dc;
  text-shadow: 0 0 12px #04050f, 0 1px 3px #04050f;

  &.long { font-size: clamp(14px, 4.4vmin, 2.3rem) }

  /* An unseen copy holds its place from the start, so the sky needn't move when it appears. */
  &::before { content: attr(data-text); grid-area: 1 / 1; visibility: hidden }
  span { grid-area: 1 / 1; animation: appear 1.6s ease-out }
}

@keyframes appear {
  from { opacity: 0 }
}

/* Sending and receiving */

.sending #link + [role="status"] { min-height: 1.5em }

/* Until it has something to say, it takes no room. */
.sending .warning:empty { position: absolute }

.invitation {
  position: fixed;
  inset: 0 24px 22vh;
  display: grid;
  place-content: center;
  justify-items: center;
  gap: 18px;
  text-align: center;

  h1 { margin: 0; font-size: clamp(2.2rem, 7vmin, 4rem); font-weight: 500; line-height: 1.1 }
  em { color: var(--primary-text) }
  p { max-width: 26rem; margin: 0 0 10px; font-size: 1.1rem; color: #b9bcda }
}

@media (prefers-reduced-motion: reduce) {
  .countdown span, .message span { animation: none }
}

/* A narrow window. The camera makes the water deeper at the same width. */

@media (max-width: 820px) and (min-height: 501px) {
  .main-panel {
    display: grid;
    grid-template: "inks inks plan" "tools launch launch" / auto 1fr auto;
    gap: 4px 8px;
    width: 420px;
  }

  .tools { grid-area: tools }
  .tools button { width: min(52px, 13vw) }
  .inks { grid-area: inks; gap: 0 }
  .swatch { width: min(32px, 8vw); height: min(32px, 8vw) }
  .plan-button { grid-area: plan; height: 40px; padding-inline: 6px; font-size: 0.8rem }
  .main-panel .launch { grid-area: launch; padding-inline: 10px }
}

/* The top bar makes room for the strip, until that needs a row of its own. */

@media (max-width: 1120px) {
  .top-bar { gap: 0; padding: 0 10px 0 14px }
  .top-bar h1 { font-size: 1.05rem }
  .top-bar em { display: block }
  .strip { --tile: 40px }
}

@media (max-width: 900px) {
  .top-bar > button { width: min(36px, 11vw); min-width: 0; padding: 0 }
  .top-bar > button .wide-only { display: none }
}

@media (660px < width < 760px) {
  .top-bar h1 { position: absolute; clip-path: inset(50%) }
}

/* viewport.stet has the same width, and keeps the drawing 40px lower. */
@media (max-width: 660px) {
  .top-bar > button { width: min(40px, 11vw) }

  .strip {
    --tile: min(46px, 10vw - 2.8px);

    position: absolute;
    inset: 56px 0 auto;
    margin-inline: auto;
  }
}

@media (max-width: 560px) {
  .hint { font-size: 0.78rem }
  .tray { gap: 6px }
  .stamps button { width: min(40px, 10vw); min-width: 0 }
  .transport { flex-wrap: wrap }
  .extras { width: 100% }
  .extras > :last-child { margin-left: auto }
}

@media (max-width: 370px) {
  .plan-button svg { display: none }

  /* The plan's table needs the whole width for its last column. */
  dialog.plan .rocket-table { margin-inline: -16px; padding-inline: 0 }
}

/* A phone on its side */

@media (max-height: 500px) {
  .dock { bottom: 6px; gap: 4px }
  .panel { gap: 8px; padding: 4px 6px }
  .tools button, .plan-button, .launch { height: 40px }
  .tools button { width: 40px }
  .swatch { width: 28px; height: 28px; padding: 4px }

  .tools span, .totals, .hint:not(.warning) {
    position: absolute;
    width: 1px;
    min-width: 0;
    overflow: hidden;
    white-space: nowrap;
    clip-path: inset(50%);
  }
}
