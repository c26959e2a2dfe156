main { display: grid; gap: 12px; max-width: 1560px; margin: auto; padding: 12px 20px 32px }

.masthead { display: flex; flex-wrap: wrap; align-items: center; gap: 4px 12px }
.masthead h1 { font-size: 1.7rem; font-weight: 700; letter-spacing: -0.01em }
.masthead p { flex: 1 1 22rem; color: var(--muted-foreground) }
.masthead button { background: color-mix(in srgb, var(--incubating) 20%, var(--shell)) }

.top { display: grid; grid-template-columns: minmax(0, 1fr) 330px; gap: 12px }
.linked { display: grid; grid-template-columns: 10fr 6fr 14fr; gap: 12px }
.bottom { display: grid; grid-template-columns: 380px minmax(0, 1fr); gap: 12px }

@media (max-width: 900px) {
  main { padding-inline: 10px }
  .top, .linked, .bottom { grid-template-columns: minmax(0, 1fr) }
}
