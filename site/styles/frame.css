/* The page around the timeline. */
html, body { background: var(--desk) }

.app { max-width: 110rem; margin-inline: auto; padding: 0 1.5rem 2rem }

.masthead { display: flex; align-items: center; gap: .25rem; padding-block: .9rem }
.masthead h1 { display: flex; align-items: center; gap: .55rem; margin: 0 auto 0 0; font-size: 1.4rem }
.masthead h1 svg { color: var(--primary-text) }

.workspace { display: grid; grid-template-columns: minmax(0, 1fr) 26rem; gap: 1rem; align-items: start }

.timeline, .panel { background: var(--sheet); border: 1px solid var(--rule); border-radius: .75rem; overflow: clip }

.toolbar { display: flex; flex-wrap: wrap; align-items: center; gap: .3rem; padding: .6rem .9rem; border-bottom: 1px solid var(--rule) }

@media (max-width: 68rem) {
  .workspace { grid-template-columns: minmax(0, 1fr) }
}

@media (max-width: 40rem) {
  .app { padding-inline: .6rem }
  .masthead h1 { font-size: 1.1rem }
}
