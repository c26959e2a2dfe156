section :global([role="tab"]) { font: 700 1.05rem / 1.3 var(--font-heading) }

.list-panel { display: grid; grid-template-columns: minmax(0, 1fr); gap: 10px; margin: 0; padding: 0 }

@media (width >= 720px) {
  section :global(:is(th, td)) { padding-inline: 10px; font-size: 13px }
}
