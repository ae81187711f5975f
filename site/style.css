@import "stet/look";

@palette { color: #23557d; gray: cool }

:root {
  --font-heading: "Iowan Old Style", Charter, Georgia, "Liberation Serif", serif;
  /* It's in pixels because the menu's distance from it is, in exercise_menu.stet. */
  --bar-height: 64px;
  --page-width: 84rem;
  --gutter: clamp(0.75rem, 2.5vw, 2rem);
  --night: #14283c;
  --paper: light-dark(#f3f5f7, #10161d);

  background: var(--paper);
  scroll-padding-top: calc(var(--bar-height) + 1rem);
}

body { background: var(--paper) }

/* Anything that belongs to an area names its letter, and gets its color as --area. */
[data-area="a"] { --area: light-dark(#23794d, #5cc48d) }
[data-area="b"] { --area: light-dark(#c8372d, #f58579) }
[data-area="c"] { --area: light-dark(#1f6fc0, #6db2f7) }
[data-area="d"] { --area: light-dark(#a36a00, #e8b545) }
[data-area="e"] { --area: light-dark(#7853b5, #b79bf0) }
[data-area="f"] { --area: light-dark(#0b7d86, #4fc9d1) }
[data-area="g"] { --area: light-dark(#b83580, #f08cc3) }
[data-area="h"] { --area: light-dark(#65750f, #b3c74f) }
[data-area="i"] { --area: light-dark(#bc5210, #f7a062) }
[data-area="j"] { --area: light-dark(#434fb0, #9aa4f5) }
[data-area="k"] { --area: light-dark(#7d5640, #cfa68c) }
[data-area="l"] { --area: light-dark(#4a6270, #a0b8c6) }

[data-area] { transition: opacity 150ms }

/* Where the pointer rests changes nothing on paper. */
@media screen {
  .dimmed { opacity: 0.25 }
}

.panel {
  display: flex;
  flex-direction: column;
  gap: 0.75rem;
  min-width: 0;
  padding: clamp(0.75rem, 2vw, 1.25rem);
  border: 1px solid var(--border);
  border-radius: 0.75rem;
  background: var(--card);

  --background: var(--card);
}

.panel > header {
  display: flex;
  flex-wrap: wrap;
  align-items: center;
  justify-content: space-between;
  gap: 0.5rem 1rem;
}

.panel h2 { margin: 0; font-size: 1.3rem }
.panel p { margin: 0 }
.note { color: var(--muted-foreground); font-size: 0.875rem }

/* Dialogs start below the top bar, so that they never cover the outside chance. */
dialog { top: var(--bar-height); max-height: calc(100dvh - var(--bar-height) - 1rem) }
dialog::backdrop { top: var(--bar-height) }
dialog h2 { display: flex; align-items: center; gap: 0.6rem; overflow-wrap: anywhere }

/* A pile of notices stops below it too. Their own limit is an inline style. */
.toasts { max-height: calc(100dvh - var(--bar-height) - 1rem) !important }

/* An open menu follows its button, so scrolling would carry it over the top bar. */
:root:has([role="menu"]) { overflow: hidden; scrollbar-gutter: stable }

/* What a form would do if it were sent. */
.preview { display: grid; gap: 0.4rem; margin: 0; padding: 0.75rem 1rem; border-radius: 0.5rem; background: var(--secondary) }
.preview > div { display: flex; justify-content: space-between; gap: 1rem }
.preview dt { color: var(--muted-foreground); font-weight: 400 }
.preview dd { margin: 0; font-weight: 600; font-variant-numeric: tabular-nums; white-space: nowrap }

/* Paper has no use for controls. The plan's headings are buttons too, and keep just their words. */
@media print {
  button, dialog, [popover], [role="tablist"] { display: none !important }
  th button { display: contents !important }
  th button svg { display: none !important }
  #charts, .panel li, .panel tr { break-inside: avoid }
}
