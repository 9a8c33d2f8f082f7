/* The forms that open over the page. */
dialog h2 { margin: 0 }
.wide-dialog { width: min(40rem, 100vw - 1.5rem); max-width: none }
dialog footer .apart { margin-inline-end: auto }
dialog .alert { scroll-margin: 1rem }

.fields { display: grid; grid-template-columns: repeat(4, minmax(0, 1fr)); gap: .8rem .6rem }
.fields .half { grid-column: span 2 }
.fields :is(input, select), .row-fields input:not(.multi-select *) { width: 100%; min-width: 0 }
.fields > small { align-self: end; color: var(--muted-foreground) }
.starting-share { display: grid; grid-template-columns: minmax(0, 1fr) 2.6rem; align-items: center; gap: .4rem }
.starting-share label { grid-column: span 2 }

dialog input[role=combobox]:not(.multi-select *) { width: 100% }

.row-fields { display: grid; gap: .45rem; min-width: 0 }
.row-fields > div { display: grid; align-items: center; gap: .4rem }
.stretch-fields > div { grid-template-columns: 1.6fr 1fr 1fr auto }
.change-fields > div { grid-template-columns: auto minmax(0, 10rem) minmax(0, 10rem) 2.6rem auto; justify-content: start }
.requirement-fields > div { grid-template-columns: 7rem minmax(0, 1fr) auto }
.row-fields > button { justify-self: start }
.row-fields small { color: var(--muted-foreground) }

.finder { display: grid; gap: .45rem }
.finder textarea { max-height: 9rem }
.finder > div { display: flex; align-items: center; gap: .6rem }
.finder button { flex: none }
.finder small { color: var(--muted-foreground) }

.quotes { display: grid; gap: .45rem; margin: 0; padding: 0; font-size: .9rem; list-style: none; overflow-wrap: anywhere }
.quotes li { margin: 0; padding-inline-start: .6rem; border-inline-start: 3px solid var(--rule) }
.quotes blockquote { margin: 0; padding: 0; border: 0; color: inherit; white-space: pre-wrap }
.quotes p { display: flex; align-items: center; gap: .3rem; margin: 0; color: var(--muted-foreground) }
.quotes .missed { border-color: var(--gap-color) }
.quotes .missed p { color: var(--gap-color) }

.members { display: grid; gap: .4rem; max-height: 45vh; overflow-y: auto }
.members small { margin-inline-start: .5rem; color: var(--muted-foreground) }

@media (max-width: 40rem) {
  .fields { grid-template-columns: repeat(2, minmax(0, 1fr)) }
  .stretch-fields > div { grid-template-columns: 1fr 1fr 1fr auto; gap: .2rem }
  .change-fields > div { grid-template-columns: minmax(0, 3fr) minmax(0, 4fr) 2.6rem auto; gap: .2rem }
  /* "From" gives up its room, so that hours and their percentage can be read whole. */
  .change-fields > div > span:first-child { display: none }
}
