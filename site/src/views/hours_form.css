.heading { display: flex; align-items: center; justify-content: space-between; gap: 0.5rem }
.teams { display: grid; grid-template-columns: repeat(auto-fill, minmax(3.5rem, 1fr)); gap: 0.5rem }
label { align-content: start; gap: 0.15rem; font-size: 0.8rem; text-align: center; white-space: nowrap }
input { width: 100%; min-width: 0; text-align: center; scroll-margin-block: 1.5rem 8rem }
details .teams { margin-top: 0.5rem }

/* However many teams there are, the buttons and what's wrong stay in view, over the dialog's padding. */
footer {
  position: sticky;
  bottom: calc(-6 * var(--spacing));
  margin-bottom: calc(-6 * var(--spacing));
  padding-block: 0.5rem calc(4 * var(--spacing));
}

form, footer { background: inherit }
footer .alert { flex: 1 0 100%; margin: 0 }
