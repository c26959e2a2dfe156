.pens { display: grid; grid-auto-rows: minmax(min-content, 1.85rem); flex: 1; margin-inline: -6px }

.headings, .pen {
  display: grid;
  grid-template-columns: 8.2rem 1fr 2rem 3rem 2.8rem;
  align-items: center;
  gap: 4px;
  width: 100%;
  padding: 2px 6px;
  text-align: right;
}

.pen { font-size: 13px }
.headings span:first-child { grid-column: span 2; text-align: left }
.parents { text-align: left; overflow-wrap: anywhere }
.parents small { margin-right: 3px; color: var(--muted-foreground); font-size: inherit }
