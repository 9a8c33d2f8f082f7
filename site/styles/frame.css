/* The page around the timeline. */
html, body { background: var(--desk) }

.app { max-width: 110rem; margin-inline: auto; padding: 0 1.5rem 2rem }

.masthead { display: flex; align-items: center; gap: .25rem; padding-block: .9rem }
.masthead h1 { display: flex; align-items: center; gap: .55rem; margin: 0 auto 0 0; font-size: 1.4rem }
.masthead h1 svg { color: var(--primary-text) }

.toolbar .end { margin-inline-start: auto }

.unreadable { display: flex; flex-wrap: wrap; align-items: center; gap: .5rem; margin: 0 0 .8rem }
.unreadable p { flex: 1 1 18rem; margin: 0 }
.unreadable button { background: var(--sheet) }

.welcome {
  display: flex;
  flex-wrap: wrap;
  align-items: center;
  gap: .5rem 1rem;
  margin-bottom: .8rem;
  padding: .55rem .6rem .55rem .9rem;
  border-radius: .6rem;
  background: color-mix(in srgb, var(--primary-text) 13%, var(--desk));
  font-size: .92rem;
}

.welcome p { flex: 1 1 18rem; margin: 0 }
.welcome button { background: var(--sheet) }

.draft-bar { display: flex; align-items: center; gap: .4rem; margin-bottom: .8rem }
.draft-bar > button { flex: none }
.draft-bar [role=tablist] { gap: .4rem; min-width: 0; margin: 0; border: 0; box-shadow: none }

.draft-bar [role=tab] {
  display: grid;
  flex: none;
  gap: 0;
  justify-content: start;
  justify-items: start;
  height: auto;
  min-width: 8rem;
  margin: 0;
  padding: .45rem .9rem;
  border: 1px solid var(--rule);
  border-radius: .6rem;
  box-shadow: none;
  line-height: 1.35;
}

.draft-bar [role=tab] b { max-width: 14rem; overflow: hidden; font-weight: 600; text-overflow: ellipsis }
.draft-bar [role=tab] small { color: var(--muted-foreground); font-weight: 400 }
.draft-bar [role=tab][aria-selected=true] { border-color: var(--primary-text); background: var(--sheet) }

.workspace { display: grid; grid-template-columns: minmax(0, 1fr) 26rem; gap: 1rem; align-items: start }

.timeline, .panel { background: var(--sheet); border: 1px solid var(--rule); border-radius: .75rem; overflow: clip }

.toolbar { display: flex; flex-wrap: wrap; align-items: center; gap: .3rem; padding: .6rem .9rem; border-bottom: 1px solid var(--rule) }

@media (max-width: 68rem) {
  .workspace { grid-template-columns: minmax(0, 1fr) }
}

@media (max-width: 40rem) {
  .app { padding-inline: .6rem }
  .masthead h1 { font-size: 1.1rem }
  .toolbar { gap: 0; padding-inline: .5rem }
  .toolbar button { padding-inline: .45rem }
  .draft-bar { flex-wrap: wrap }
  .draft-bar [role=tablist] { flex-basis: 100% }
  .draft-bar [role=tab] { padding-inline: .6rem; font-size: .85rem }
}
