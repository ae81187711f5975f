.summary { display: flex; align-items: center; gap: 0.6rem; padding-block: 0.2rem }
.name { overflow-wrap: anywhere }
small { display: block; color: var(--muted-foreground); font-size: 0.75rem; white-space: nowrap }
