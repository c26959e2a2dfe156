.bar { display: flex; height: 14px }
.bar.upright { flex-direction: column-reverse; height: auto }
.bar span { background: var(--tone) }

.hatch-rate, .fertility { position: relative }

b { padding: 1px 3px; border-radius: 4px; font-weight: 600 }
.shaky { color: var(--muted-foreground); font-style: italic; font-weight: 400 }

.low {
  background: color-mix(in srgb, var(--died-late) 16%, transparent);
  color: light-dark(#a82c18, #ff9c88);
}
