@import "stet/look";
@palette { color: #8fcf4a }

:root {
  color-scheme: dark;
  --font-size: 14px;
  --font-heading: "Iowan Old Style", Palatino, Georgia, serif;
  --bench: #0b0f0d;
  --shelf: clamp(17.5rem, min(20vw, 37dvh), 25rem);
  --line: #222b26;
  --lamp: #ffdfa2;
}

html, body, .darkroom { margin: 0; background: var(--bench); }
canvas { display: block; width: 100%; }

/* The dish is in the middle, with a shelf on either side. */
.darkroom {
  display: grid;
  grid-template: "title easel right" auto "left easel right" 1fr / var(--shelf) minmax(0, 1fr) var(--shelf);
  gap: 1rem 1.5rem;
  box-sizing: border-box;
  min-height: 100dvh;
  max-width: 120rem;
  margin-inline: auto;
  padding: 1rem 1.5rem;
}

.darkroom > header { grid-area: title; }
.darkroom > header h1 { margin: 0 0 0.4rem; font-size: 1.9rem; font-weight: 400; font-style: italic; line-height: 1.1; color: #cfeaa8; }
.darkroom > header p { margin: 0; color: var(--muted-foreground); }

.shelf { display: flex; flex-direction: column; gap: 1rem; }
.shelf.left { grid-area: left; }
.shelf.right { grid-area: right; }
.shelf section { display: grid; gap: 0.6rem; padding-top: 0.7rem; border-top: 1px solid var(--line); }
.shelf h2 { margin: 0; font-family: var(--font-heading); font-size: 1.15rem; font-weight: 400; }
.shelf header { display: flex; align-items: center; justify-content: space-between; }
.shelf p { margin: 0; }
.shelf canvas { border-radius: 4px; }

.beside { display: grid; grid-template-columns: 57% 1fr; gap: 0.6rem; align-items: center; }
.actions { display: grid; gap: 0.4rem; }
.actions button { justify-content: start; }
.actions .news { color: var(--lamp); }

.plates { display: flex; gap: 0.25rem; }
.plates button { flex: auto; padding-inline: 0.3rem; }
.note { min-height: 3em; color: var(--muted-foreground); }
.dial { display: grid; grid-template-columns: 1fr auto; }
.dial span { color: var(--lamp); font-variant-numeric: tabular-nums; }
.dial input { grid-column: span 2; width: 100%; }
.rhythm { display: block; width: 100%; border-radius: 4px; background: #14140f; fill: var(--lamp); fill-opacity: 0.75; }

.tones { display: grid; grid-template-columns: 1fr auto; gap: 0.4rem; align-items: center; }
.tones button { padding-inline: 0.5rem; }
.tones > small, .tones .progress { grid-column: span 2; }
.tones .progress { display: grid; grid-template-columns: 1fr 2.4rem; align-items: center; text-align: end; font-variant-numeric: tabular-nums; }
.tones progress { width: 100%; }

#print { aspect-ratio: 1; border-radius: 1px; }
.hungry { --tone: #1f8f88; }
.content { --tone: #6fcb4a; }
.overexposed { --tone: #f2b544; }
.settled { --tone: #efe6cf; }
.census { display: flex; height: 6px; overflow: hidden; border-radius: 3px; }
.census div { background: var(--tone); }
.sum { display: grid; grid-template-columns: 1fr auto 1fr auto 1fr; text-align: center; color: var(--muted-foreground); }
.sum b { display: block; color: var(--foreground); font-variant-numeric: tabular-nums; }

#microscope { aspect-ratio: 8 / 5; }
#slice { aspect-ratio: 3; }
figure { display: grid; gap: 0.4rem; margin: 0; }
figcaption { margin: 0; font-size: 1em; color: var(--muted-foreground); }
.thoughts { display: grid; grid-template-columns: repeat(5, 1fr); gap: 0.6rem; font-size: 0.8rem; text-align: center; color: var(--muted-foreground); }
.thoughts .bars { display: flex; align-items: end; gap: 2px; height: 2rem; border-bottom: 1px solid var(--line); }
.thoughts .bars div { flex: 1; background: var(--lamp); opacity: 0.35; }
.thoughts .bars div:last-child { opacity: 0.7; }
.thoughts .latest .bars { border-color: #f0482c; }
.thoughts .energy .bars div { background: var(--tone); opacity: 1; }

.line { display: flex; gap: 0.6rem; padding: 0.5rem 0.2rem 0.3rem; overflow-x: auto; background: linear-gradient(#7d7361, #7d7361) 0 3px / 100% 1px no-repeat; }
.line button { position: relative; flex: none; width: 3.6rem; padding: 0; rotate: -2deg; }
.line button:nth-child(even) { rotate: 2.5deg; }
.line button::before { content: ""; position: absolute; inset: -0.5rem 46% auto; height: 0.8rem; background: #b48a52; }
.line img, .viewer img { display: block; width: 100%; aspect-ratio: 1; }
dialog.viewer { width: min(92vw, 100dvh - 8rem); max-width: none; }
.viewer .row { margin-top: 1rem; }

/* A warning that a print couldn't be kept mustn't cover its Save button. */
.darkroom:has(.viewer) .toasts { --toasts-inset: 1rem 1rem auto auto; }

.easel { grid-area: easel; position: sticky; top: 1rem; align-self: start; display: grid; grid-template-columns: minmax(0, 1fr); gap: 0.6rem; justify-items: center; }
.dish { position: relative; width: min(100%, max(100dvh - 7.5rem, 18rem)); }
.dish .alert { position: absolute; inset: 45% 15% auto; }
#keys { display: none; position: absolute; inset: auto 0 0; margin: 0; text-align: center; background: #0b0f0dcc; pointer-events: none; }
.dish:focus-visible #keys { display: block; }
.tools { justify-content: center; }
.tools button { padding-inline: 0.5rem; }
.tools .brush { display: flex; align-self: center; align-items: center; gap: 0.5rem; }
.brush input { width: 6rem; }
.caption { display: flex; flex-wrap: wrap; gap: 0 0.8rem; align-items: baseline; justify-content: center; min-height: 1.8rem; text-align: center; }
.caption p { margin: 0; color: var(--muted-foreground); }
#remark { font: italic 1.1rem var(--font-heading); color: var(--lamp); }

.surface { position: relative; }
.surface canvas { aspect-ratio: 1; touch-action: none; cursor: crosshair; }
.surface svg { position: absolute; inset: 0; width: 100%; height: 100%; pointer-events: none; }
.surface circle { fill: none; vector-effect: non-scaling-stroke; }
.surface .lens { stroke: white; stroke-width: 1.5px; opacity: 0.85; }
.surface .reach { stroke: var(--lamp); opacity: 0.7; }
.dish:focus-visible .reach { stroke-width: 3px; opacity: 1; fill: #0008; }

@media (max-width: 62rem) {
  .darkroom { grid-template: "title title" "easel easel" "left right" / 1fr 1fr; }
  .easel { position: static; }
}

/* On a phone, the dish stays in view while the controls scroll under it. */
@media (max-width: 40rem) {
  :root { --dish-size: min(100vw, 46dvh); }

  /* The browser then scrolls whatever gets the focus clear of the dish, with room for its ring. */
  html { scroll-padding: calc(var(--dish-size) + 0.5rem) 0 0.5rem; }

  .darkroom { display: flex; flex-direction: column; padding: 1rem; }
  .easel { display: contents; }
  .dish { position: sticky; top: 0; z-index: 1; width: auto; margin-inline: -1rem; background: var(--bench); }
  .dish .surface { width: min(100%, var(--dish-size)); margin-inline: auto; }
  .caption { min-height: 4.5rem; align-content: center; }
  .viewer p { flex-basis: 100%; }
  .tools button { padding-inline: 0.4rem; }
}
