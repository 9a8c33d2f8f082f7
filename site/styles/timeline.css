/* The timeline is a stack of lanes. Each has a label, and a track on which spans are placed. */
.scroller { overflow-x: auto; container-type: inline-size }

.chart {
  --label-width: 15rem;
  position: relative;
  width: calc(var(--label-width) + max(100cqw - var(--label-width), var(--years) * 2.4rem) * var(--zoom, 1));
  font-size: .85rem;
  user-select: none;
}

.rows, .rows ol { margin: 0; padding: 0; list-style: none }
.rows li { margin: 0 }
.lane { display: grid; grid-template-columns: var(--label-width) minmax(0, 1fr) }
.track { position: relative }

.label {
  position: sticky;
  left: 0;
  z-index: 3;
  display: flex;
  align-items: center;
  gap: .1rem;
  min-width: 0;
  padding-inline: .9rem .35rem;
  background: var(--sheet);
}

.name { display: grid; flex: 1; min-width: 0; line-height: 1.3; text-align: start }
.name > * { overflow: hidden; text-overflow: ellipsis; white-space: nowrap }
.label b { font-weight: 600 }
.name small { color: var(--muted-foreground); font-size: .75rem }

.backdrop {
  position: absolute;
  inset: 0 0 0 var(--label-width);
  background: linear-gradient(to right, var(--rule) 1px, transparent 0) 0 / calc(100% / var(--years));
}

.backdrop > div { position: absolute; inset-block: 1.9rem 0 }
.gap-band { background: color-mix(in srgb, var(--gap-color) 11%, transparent) }

.future {
  border-left: 1px dashed var(--primary-text);
  background: color-mix(in srgb, var(--desk) 65%, transparent);
}

.years .track { display: grid; grid-auto-columns: minmax(0, 1fr); grid-auto-flow: column; height: 1.9rem }
.years span { padding: .45rem 0 0 .3rem; color: var(--muted-foreground); font-size: .72rem }

.reader .track { height: 2.5rem }
.reader .track > div { position: absolute; inset-block: .55rem; container-type: inline-size }
.reader .filled { border-radius: 3px; background: color-mix(in srgb, var(--primary-text) 28%, var(--sheet)) }
.reader .gap { background: var(--gap-color); color: var(--sheet) }
.reader span { display: block; font-size: .68rem; font-weight: 600; line-height: 1.4rem; text-align: center; white-space: nowrap }
.reader .masked span { display: none }

@container (max-width: 3.4rem) {
  .reader span { display: none }
}

.masked {
  background: repeating-linear-gradient(135deg, var(--masked-color) 0 1.5px, var(--sheet) 0 5px);
}

.entry { position: relative; border-top: 1px solid var(--rule) }
.entry > .lane:first-child .track { min-height: 3.2rem; padding-block: 2.55rem .4rem }

.caption {
  position: absolute;
  top: .25rem;
  color: var(--muted-foreground);
  font-size: .7rem;
  white-space: nowrap;
  pointer-events: none;
}

/* A bar is filled as high as its share of a working week. */
.bar {
  position: absolute;
  top: 1.35rem;
  height: 1.1rem;
  border-radius: 3px;
  background: color-mix(in srgb, var(--kind) 22%, var(--sheet));
}

.load { position: absolute; inset: auto 0 0; border-radius: inherit; background: var(--kind) }

.stripes { position: relative; height: 5px }
.stripe { position: absolute; top: 1px; height: 3.5px; border-radius: 2px; background: var(--skill) }

.label > button { flex: none; color: var(--muted-foreground) }

.left-out .name b { color: var(--muted-foreground); font-weight: 400; text-decoration: line-through }
.left-out .bar { background: none; outline: 1px dashed var(--kind); outline-offset: -1px }
.left-out :is(.load, .stripe) { opacity: .15 }

.group { position: relative; border-top: 1px solid var(--rule) }
.group > .lane .track { height: 2.1rem }
.group > .lane .name { color: var(--primary-text) }
.group .label { box-shadow: inset 3px 0 var(--primary-text) }
.group .entry { border-top: 0 }
.group .entry .label { padding-inline-start: 1.5rem }

.bracket {
  position: absolute;
  top: 1.4rem;
  height: .5rem;
  border: 2px solid var(--primary-text);
  border-bottom: 0;
  border-radius: 3px 3px 0 0;
}

.faded { opacity: .15 }

.trace { position: relative; border-top: 1px solid var(--rule) }
.trace .track { height: 4.2rem }
.ceiling { position: absolute; inset: 1.3rem 0 auto; border-top: 1px dotted var(--muted-foreground) }
.ceiling span { position: absolute; bottom: 0; left: .3rem; color: var(--muted-foreground); font-size: .68rem }
.level { position: absolute; inset-block: 1.3rem .4rem }
.counted { position: absolute; inset: auto 0 0; background: var(--skill) }

.excess {
  position: absolute;
  inset: auto 0 100%;
  height: .8rem;
  background: repeating-linear-gradient(135deg, var(--skill) 0 1px, transparent 0 4px);
}

@media (max-width: 40rem) {
  .chart { --label-width: 10rem }
}
