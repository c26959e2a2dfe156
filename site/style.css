@import "stet/look";

@palette { color: #17897b; gray: warm; buttons: ink }

:root {
  --font-size: 14px;
  --font-heading: "Iowan Old Style", "Palatino Linotype", Palatino, Georgia, "Liberation Serif", serif;
  --radius: 8px;

  --sand: light-dark(#f5eee1, #17140f);
  --shell: light-dark(#fffdf8, #221e17);
  --ink: light-dark(#33291c, #f3ead9);
  --background: var(--shell);
  --rule: light-dark(#e8dfcd, #3a3327);
  --corridor: light-dark(#f7dd8f, #5c4a1b);

  --hatched: light-dark(#1d9484, #3cbfa9);
  --died-late: light-dark(#d2432c, #f2694f);
  --died-early: light-dark(#e6a02c, #eeb44f);
  --infertile: light-dark(#a0978a, #8f877b);
  --incubating: light-dark(#6a6fd8, #9a9ef5);
}

/* Anything that stands for an outcome takes its color from --tone. */
.hatched { --tone: var(--hatched) }
.died_late { --tone: var(--died-late) }
.died_early { --tone: var(--died-early) }
.infertile { --tone: var(--infertile) }
.incubating { --tone: var(--incubating) }

html, body { background: var(--sand); color: var(--ink) }

h1, h2, h3, p { margin: 0 }

.panel {
  display: flex;
  flex-direction: column;
  gap: 10px;
  min-width: 0;
  padding: 14px 16px;
  border: 1px solid var(--rule);
  border-radius: 14px;
  background: var(--shell);
}

.panel > header {
  display: flex;
  flex-wrap: wrap;
  align-items: center;
  justify-content: space-between;
  gap: 4px 12px;
}

h2 { font: 700 1.15rem / 1.3 var(--font-heading) }

.note { color: var(--muted-foreground); font-size: 12px; line-height: 1.4 }

b { font-variant-numeric: tabular-nums lining-nums }

/* A small egg in an outcome's color. */
.swatch {
  display: inline-block;
  width: 11px;
  height: 14px;
  border-radius: 50% / 60% 60% 42% 42%;
  background: var(--tone);
}

/* A part of a chart that can be pressed. */
.pick { border-radius: 7px; text-align: start; cursor: pointer }
.pick:hover { background: color-mix(in srgb, var(--ink) 6%, transparent) }
.pick[aria-pressed="true"] { box-shadow: inset 0 0 0 1.5px var(--ink) }

/* Once a row is picked, the others are there only for comparison. */
.choices:has([aria-pressed="true"]) .pick[aria-pressed="false"] { opacity: 0.5 }
