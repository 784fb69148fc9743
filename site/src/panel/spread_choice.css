.spread { display: flex; align-items: center; gap: 0.75rem; color: var(--muted-foreground); font-size: 0.85rem }
.segmented { display: flex; flex: 1 }
.segmented button { flex: 1; padding-inline: 0.25rem }
