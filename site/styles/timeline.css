/* The timeline is a stack of lanes. Each has a label, and a track on which spans are placed. */
.scroller { overflow: auto; container-type: inline-size }

.chart {
  --label-width: 15rem;
  position: relative;
  width: calc(var(--label-width) + (100cqw - var(--label-width)) * var(--zoom));
  font-size: .85rem;
  overflow-x: clip;
  user-select: none;
}

.rows, .rows ol { margin: 0; padding: 0; list-style: none }
.rows li { margin: 0 }
.lane { display: grid; grid-template-columns: var(--label-width) minmax(0, 1fr) }
.track { position: relative }

.label {
  position: sticky;
  left: 0;
  z-index: 3;
  display: flex;
  align-items: center;
  gap: .1rem;
  min-width: 0;
  padding-inline: .9rem .35rem;
  background: var(--sheet);
}

.name { display: grid; grid-template-columns: minmax(0, 1fr); gap: 0; flex: 1; min-width: 0; line-height: 1.3; text-align: start }
.name > * { overflow: hidden; text-overflow: ellipsis; white-space: nowrap }
.label b { font-weight: 600 }
.name small { color: var(--muted-foreground); font-size: .75rem }

.backdrop {
  position: absolute;
  inset: 0 0 0 var(--label-width);
  background: linear-gradient(to right, var(--rule) 1px, transparent 0) 0 / calc(100% / var(--years));
}

.backdrop > div { position: absolute; inset-block: 1.9rem 0 }
.gap-band { background: color-mix(in srgb, var(--gap-color) 11%, transparent) }

.future {
  border-left: 1px dashed var(--primary-text);
  background: color-mix(in srgb, var(--desk) 65%, transparent);
}

.years .track { display: grid; grid-auto-columns: minmax(0, 1fr); grid-auto-flow: column; height: 1.9rem }
.year { container-type: inline-size }
.year span { display: block; padding: .45rem 0 0 .25rem; color: var(--muted-foreground); font-size: .72rem; white-space: nowrap; overflow-wrap: normal }

/* Where years are narrow, only every second or every fifth is named. */
@container (1.15rem <= width < 2.2rem) {
  .year .odd { display: none }
}

@container (width < 1.15rem) {
  .year span:not(.fifth) { display: none }
}

.reader .track { height: 2.5rem }
.reader .track > div { position: absolute; inset-block: .55rem; container-type: inline-size }
.reader .filled { border-radius: 3px; background: color-mix(in srgb, var(--primary-text) 28%, var(--sheet)) }
.reader .gap { background: var(--gap-color); color: var(--sheet) }
.reader span { display: block; font-size: .68rem; font-weight: 600; line-height: 1.4rem; text-align: center; white-space: nowrap }
.reader .looks-filled span { display: none }

@container (max-width: 2.1rem) {
  .reader span { display: none }
}

.looks-filled {
  background: repeating-linear-gradient(135deg, var(--caution-color) 0 1.5px, var(--sheet) 0 5px);
}

.entry { position: relative; border-top: 1px solid var(--rule) }
.entry > .lane:first-child .track { min-height: 3.2rem; padding-block: 2.55rem .4rem }

.caption {
  position: absolute;
  inset: .25rem 0 auto;
  display: flex;
  color: var(--muted-foreground);
  font-size: .7rem;
  white-space: nowrap;
  pointer-events: none;
}

.caption > :last-child { flex: none; padding-right: .25rem }

/* A bar is filled as high as its share of a working week. */
.bar {
  position: absolute;
  top: 1.35rem;
  height: 1.1rem;
  border-radius: 3px;
  background: color-mix(in srgb, var(--kind) 22%, var(--sheet));
}

/* A drag can take a load away, so it's the bar that is held. */
.load { position: absolute; bottom: 0; border-radius: inherit; background: var(--kind); pointer-events: none }
.load + .load { border-top-left-radius: 0; border-bottom-left-radius: 0 }
.load:has(+ .load) { border-top-right-radius: 0; border-bottom-right-radius: 0 }

.leave {
  --dots: var(--kind, var(--muted-foreground));
  background: radial-gradient(var(--dots) .8px, var(--sheet) 1.2px) 0 0 / 4px 4px;
  box-shadow: inset 0 0 0 1px color-mix(in srgb, var(--dots) 45%, var(--sheet));
}

.stripes { position: relative; height: 5px }
.stripe { position: absolute; top: 1px; height: 3.5px; border-radius: 2px; background: var(--skill) }

.label > .ghost { flex: none; color: var(--muted-foreground) }

.left-out .name b { color: var(--muted-foreground); font-weight: 400; text-decoration: line-through }
.left-out .bar { background: none; outline: 1px dashed var(--kind); outline-offset: -1px }
.left-out :is(.load, .stripe) { opacity: .15 }
.left-out .stretch { opacity: .45 }

.group { position: relative; border-top: 1px solid var(--rule) }
.group > .lane .track { height: 2.1rem }
.group > .lane .name { color: var(--primary-text) }
.group .label { box-shadow: inset 3px 0 var(--primary-text) }
.group .entry { border-top: 0 }
.group .entry .label { padding-inline-start: 1.5rem }

.bracket {
  position: absolute;
  top: 1.4rem;
  height: .5rem;
  border: 2px solid var(--primary-text);
  border-bottom: 0;
  border-radius: 3px 3px 0 0;
}

.faded { opacity: .15 }

.trace { position: relative; border-top: 1px solid var(--rule) }
.trace .track { height: 4.2rem }
.ceiling { position: absolute; inset: 1.3rem 0 auto; border-top: 1px dotted var(--muted-foreground) }
.ceiling span { position: absolute; bottom: 0; left: .3rem; color: var(--muted-foreground); font-size: .68rem }
.level { position: absolute; inset-block: 1.3rem .4rem }
.counted { position: absolute; inset: auto 0 0; background: var(--skill) }

.excess {
  position: absolute;
  inset: auto 0 100%;
  height: .8rem;
  background: repeating-linear-gradient(135deg, var(--skill) 0 1px, transparent 0 4px);
}

/* A finger scrolls the page, unless it's on an opened entry or in a lane for drawing. */
.bar, .stretch { cursor: grab }
.opened :is(.bar, .stretch, .room) { touch-action: none }
.blank { cursor: crosshair }
.new-entry .blank { touch-action: pan-y }
.ongoing { border-start-end-radius: 0; border-end-end-radius: 0 }

.grip { position: absolute; inset-block: -3px; width: min(12px, 30% + 5px); cursor: ew-resize }
.at-start { left: -5px }
.at-end { right: -5px }

.grip::after {
  content: "";
  position: absolute;
  inset-block: 0;
  width: 5px;
  border: 1px solid var(--foreground);
  border-radius: 3px;
  background: var(--sheet);
  opacity: 0;
}

.at-start::after { left: 2px }
.at-end::after { right: 2px }
:is(.bar, .stretch):is(:hover, :focus-visible) .grip::after, .opened .bar .grip::after { opacity: 1 }

.opened { background: color-mix(in srgb, var(--primary-text) 6%, transparent) }
.opened .label { background: color-mix(in srgb, var(--primary-text) 6%, var(--sheet)) }
.stretch-lane .track { height: 2.1rem }
.stretch-lane .caption { top: .05rem }
.entry .stretch-lane .label { padding-inline-start: 1.5rem }
.stretch-lane .name span { padding-inline-start: .5rem; border-inline-start: 3px solid var(--skill) }
.stretch, .room, .sketch { position: absolute; bottom: .3rem; height: .7rem; border-radius: 3px }
.stretch { background: var(--skill) }
.room { border: 1px dashed var(--muted-foreground) }
.sketch { background: var(--primary-text) }

.new-entry { position: relative; border-top: 1px solid var(--rule) }
.new-entry .track { height: 2.4rem }

/* With nothing drawn yet, the lane for drawing is the whole sheet. */
.chart:not(:has(.entry)) .new-entry .track { height: 11rem }
.new-entry .sketch { top: 1.35rem }

.new-entry p {
  display: grid;
  place-content: center;
  position: absolute;
  inset: .4rem;
  margin: 0;
  padding-inline: .6rem;
  overflow: hidden;
  border: 1px dashed color-mix(in srgb, var(--primary-text) 55%, transparent);
  border-radius: 4px;
  background: color-mix(in srgb, var(--sheet) 80%, transparent);
  color: var(--primary-text);
  font-size: .78rem;
  line-height: 1.45rem;
  white-space: nowrap;
  pointer-events: none;
}

.legend { padding: .6rem .9rem; border-top: 1px solid var(--rule); color: var(--muted-foreground); font-size: .78rem }
.legend ul { display: flex; flex-wrap: wrap; gap: .15rem .9rem; margin: 0; padding: 0; list-style: none }
.legend li { display: flex; align-items: center; gap: .35rem; margin: 0 }
.legend i { width: 1rem; height: .7rem; border-radius: 2px }
.legend .gap { background: var(--gap-color) }
.legend .part-time { background: linear-gradient(var(--rule) 50%, var(--muted-foreground) 0) }
.legend .future { width: .7rem }
.legend .hue { height: 4px; background: var(--skill) }
.legend p { margin: .3rem 0 0 }

/* In a long history, the years and the reader's lane stay in sight. */
@media screen and (min-width: 68.01rem) {
  .scroller { max-height: max(24rem, 100dvh - 9rem) }

  .heading {
    position: sticky;
    top: 0;
    z-index: 4;
    background: var(--sheet);
    box-shadow: 0 1px var(--rule);
  }

  .year span { height: 100%; border-left: 1px solid var(--rule) }
}

/* On a phone, each label goes above its track, so that the years get the whole width. */
@media (max-width: 40rem) {
  .chart { --label-width: 0px }
  .lane { grid-template-columns: minmax(0, 1fr) }
  .label, .opened .label { width: 100cqw; padding-top: .3rem; background: none }
  .years .label, .new-entry .label { display: none }
  .label .name { display: flex; align-items: baseline; gap: .5rem }
  .name small { flex: 1 }
  .group .label { box-shadow: none }
  .group { box-shadow: inset 3px 0 var(--primary-text) }
}
