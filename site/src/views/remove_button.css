.remove { display: grid; place-items: center; width: 24px; height: 24px; border-radius: 6px }
.remove:hover { background: var(--rule) }
