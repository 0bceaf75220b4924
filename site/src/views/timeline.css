.timeline { display: grid; gap: 0.35rem; font-size: 0.8125rem; container: timeline / inline-size; }
.has-figures { --aside-width: 19.5rem; }

.lane {
  display: grid;
  grid-template-columns: var(--label-width, 8.5rem) minmax(0, 1fr) var(--aside-width, 0.5rem);
  align-items: center;
}

.lane-label { overflow: hidden; padding-right: 0.5rem; text-overflow: ellipsis; white-space: nowrap; }
.track { position: relative; }

.has-band .lane:not(.heading) .track::after {
  content: "";
  position: absolute;
  inset: -0.175rem calc(100% - var(--band-to)) -0.175rem var(--band-from);
  border-inline: 1px solid var(--found);
  background: color-mix(in srgb, var(--found) 12%, transparent);
  pointer-events: none;
}

.axis { height: 1.5rem; border-bottom: 1px solid var(--input); }

.axis span {
  position: absolute;
  height: 100%;
  translate: -50%;
  background: linear-gradient(var(--input) 0 0) bottom / 1px 5px no-repeat;
  color: var(--muted-foreground);
  font-size: 0.72rem;
}

.bars { position: relative; height: 1.5rem; background: var(--muted); }
.bars > small { padding-left: 0.5rem; line-height: 1.5rem; }

.bar {
  position: absolute;
  inset-block: 1px;
  display: grid;
  align-items: center;
  min-width: 1px;
  border-radius: 4px;
  container-type: inline-size;
  font-size: 0.72rem;
  font-weight: 500;
}

.bar:focus-visible { z-index: 1; outline: 2px solid var(--ring); outline-offset: 1px; }
.bar span { overflow: hidden; padding-inline: 3px; text-align: center; text-overflow: ellipsis; white-space: nowrap; }

/* A caption that can't be read is left to the tooltip. */
@container (width < 2.9rem) {
  .bar span { display: none; }
}

.session { height: var(--session-height, 1.75rem); }
.session .bar { border-radius: 0; }
.session .bar:first-child { border-start-start-radius: 6px; border-end-start-radius: 6px; }
.session .bar:last-child { border-start-end-radius: 6px; border-end-end-radius: 6px; }

.swatch { display: inline-block; width: 0.75em; height: 0.75em; margin-right: 0.45em; border-radius: 3px; }

.usable { background: light-dark(#a5dfcf, #1d5c4f); color: light-dark(#0b4437, #c8f2e6); }
.lost { background: light-dark(#c93a2c, #f07f70); color: light-dark(#fff, #2b0703); }
.logged { background: var(--destructive-soft); color: var(--destructive); box-shadow: inset 0 0 0 1px; }
.confirmed { background: var(--found-soft); color: var(--found); box-shadow: inset 0 0 0 1px; }
.reported { background: var(--warning-soft); color: var(--warning); outline: 1px dashed; outline-offset: -1px; }

.advertised {
  background: repeating-linear-gradient(135deg, light-dark(#cdd3dc, #4b5260) 0 3px, light-dark(#e6e9ee, #363b46) 0 6px);
}

/* Where a lane's words would squeeze its track, they go above it. */
@container timeline (width < 46rem) {
  .lane { grid-template-columns: minmax(0, 1fr) auto; row-gap: 0.15rem; }
  .track { grid-area: 2 / 1 / auto / -1; }
}
