main {
  display: grid;
  grid-template-columns: minmax(0, 1fr);
  gap: 12px;
  max-width: 1560px;
  margin: auto;
  padding: 10px 20px 32px;
}

.masthead { display: flex; flex-wrap: wrap; align-items: center; gap: 6px 12px }
.masthead h1 { font-size: clamp(1.3rem, 5.5vw, 1.7rem); font-weight: 700; letter-spacing: -0.01em }
.masthead p { flex: 1 1 20rem; color: var(--muted-foreground); overflow-wrap: anywhere }
.masthead b { color: var(--ink) }
.alert { overflow-wrap: anywhere }
.warnings { background: color-mix(in srgb, var(--incubating) 20%, var(--shell)) }

.top, .linked, .bottom { display: grid; grid-template-columns: minmax(0, 1fr); gap: 12px }

@media (width < 720px) {
  main { padding-inline: 8px }
}

@media (720px <= width < 1260px) {
  .linked { grid-template-columns: 3fr 2fr }
  .linked > :global(:last-child) { grid-column: span 2 }
}

@media (width >= 900px) {
  .top { grid-template-columns: minmax(0, 1fr) 330px }
}

@media (width >= 1260px) {
  .linked { grid-template-columns: 20fr 13fr 29fr }
  .bottom { grid-template-columns: 350px minmax(0, 1fr); align-items: start }
}
