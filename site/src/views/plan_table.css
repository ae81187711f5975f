.summary { display: flex; align-items: center; gap: 0.6rem; padding-block: 0.2rem }
.name { overflow-wrap: anywhere }
small { display: block; color: var(--muted-foreground); font-size: 0.75rem; font-weight: 400 }
.problem { color: var(--warning); font-weight: 600 }
.terrain span { white-space: nowrap }
#plan :global(tr) { --row-background: var(--card) }
.actions { display: flex; justify-content: end; gap: 0.25rem }
#plan:focus { outline: none }

footer {
  display: flex;
  flex-wrap: wrap;
  align-items: center;
  justify-content: space-between;
  gap: 0.5rem;
  margin-top: auto;
}

.hours { display: inline-flex; align-items: center; gap: 0.25rem }
.pin { display: inline-flex; color: var(--warning) }

.overruled {
  display: flex;
  flex-wrap: wrap;
  align-items: center;
  gap: 0.5rem 1rem;
  padding: 0.5rem 0.75rem;
  border-radius: var(--radius);
  background: var(--warning-soft);
}

.overruled p, footer p { flex: 1 1 15rem }
