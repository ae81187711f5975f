.range {
  --caption-height: 2rem;

  display: flex;
  justify-content: center;
  height: 13.5rem;
  margin: 0;
  padding: 0 4%;
  list-style: none;
}

li {
  display: flex;
  flex: 1;
  flex-direction: column;
  min-width: 0;
  max-width: 13rem;
  container-type: inline-size;
}

.sky { position: relative; flex: 1; margin-top: 2.25rem }

/* Even the least likely area keeps a little height, since it's never certainly empty. */
.peak, .former {
  position: absolute;
  inset: auto -24% 0;
  min-height: 4px;
  pointer-events: none;
}

@media (prefers-reduced-motion: no-preference) {
  .peak, .former { transition: height 700ms ease-in-out }
}

svg { position: absolute; inset: 0; width: 100%; height: 100%; overflow: visible }
path { vector-effect: non-scaling-stroke; stroke-linejoin: round }
.rock { fill: var(--area); stroke: var(--area); stroke-width: 2 }
.snow { fill: #fff; opacity: 0.92 }
.shade { fill: var(--night); opacity: 0.25 }
.former path { fill: none; stroke: var(--area); stroke-width: 1.5; stroke-dasharray: 3 4 }

.outside .rock { fill: #ffd479; fill-opacity: 0.6; stroke: light-dark(#9a6a00, #ffd479); stroke-width: 1.5 }
.outside .shade { opacity: 0.08 }
.outside .snow { display: none }
.outside .caption { color: #ffd479 }

.share {
  position: absolute;
  bottom: 100%;
  left: 50%;
  z-index: 1;
  padding-bottom: 0.15rem;
  font-weight: 700;
  font-variant-numeric: tabular-nums;
  translate: -50%;
}

.caption {
  height: var(--caption-height);
  padding-inline: 0.2rem;
  overflow: hidden;
  color: #fff;
  font-size: 0.8rem;
  line-height: var(--caption-height);
  text-align: center;
  text-overflow: ellipsis;
  white-space: nowrap;
}

@container (width < 5.5rem) {
  .share { font-size: 0.8rem }
  .place { position: absolute; width: 1px; height: 1px; overflow: hidden; clip-path: inset(50%) }
}

@container (width < 2.6rem) {
  .share { font-size: 0.7rem; line-height: 1; writing-mode: vertical-rl }
}

@media (width < 56rem) {
  .range { height: 11rem }
}
