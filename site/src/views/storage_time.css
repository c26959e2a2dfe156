.waits {
  display: grid;
  flex: 1;
  grid-template-columns: auto repeat(5, minmax(0, 1fr));
  min-height: 220px;
  max-height: 480px;
}

.headings, .wait {
  display: grid;
  grid-template-columns: 100%;
  grid-template-rows: 1fr 24px 20px 20px;
  align-items: stretch;
  gap: 0;
  padding: 4px 0;
  line-height: 20px;
}

.headings span:first-child { grid-row: 2 }
.headings span:nth-child(2) { grid-row: 3 }
.headings span:last-child { grid-row: 4 }
.headings span:first-child, .days { align-self: end }

.wait { position: relative; font-size: 12.5px; text-align: center; white-space: nowrap }
.wait :global(.bar) { width: 72%; margin-inline: auto }
.days { font-weight: 600 }
