/* The panel of results beside the timeline. */
.panel > [role=tablist] { margin: 0; padding: .35rem 1rem 0 }
.topic { display: grid; grid-template-columns: minmax(0, 1fr); gap: .8rem; margin: 0; padding: 1rem }
.topic > *, .topic p { margin: 0 }
.topic h2 { font-size: 1.1rem }
.note { color: var(--muted-foreground); font-size: .85rem }

.overall { display: grid; grid-template-columns: 1fr 1fr; gap: .6rem; color: var(--muted-foreground); font-size: .8rem }
.overall > div { display: grid; gap: 0; padding: .6rem .75rem; border-radius: .5rem; background: var(--desk) }
.overall :is(dt, dd) { margin: 0; font-size: inherit }
.overall .figure { color: var(--foreground); font: 700 1.55rem/1.3 var(--font-heading) }

.meter { position: relative; display: block; height: .4rem; border-radius: 1rem; background: var(--desk) }
.meter > span { position: absolute; inset: 0 auto 0 0; border-radius: inherit; background: var(--skill); transition: width .2s }
.meter > .lost { opacity: .25 }

.skills :is(td, th) { padding-inline: .35rem }
.skills tr { --row-background: var(--sheet) }
.skills tr:has([aria-pressed=true]) { --row-background: var(--desk) }
.skills :is(td, th):first-child { width: 50%; min-width: 0 }
.skills .calendar { color: var(--muted-foreground) }
.skill { display: grid; grid-template-columns: minmax(0, 1fr); justify-items: stretch; gap: .25rem; width: 100%; text-align: start; overflow-wrap: anywhere }
.skill b { font-weight: 600 }
.skill small { color: var(--muted-foreground); font-size: .75rem }

.findings { display: grid; gap: .6rem; padding: 0; outline: none; list-style: none }
.findings:not(:has(li)) { display: none }
.findings li { display: grid; gap: .3rem; margin: 0; padding: .6rem .75rem; border: 1px solid var(--rule); border-radius: .5rem }
.findings header { display: flex; align-items: center; gap: .4rem }
.findings header b { flex: 1; min-width: 0; font-weight: 600; overflow-wrap: anywhere }
.findings strong { color: var(--tone); white-space: nowrap }
.findings p { color: var(--muted-foreground); font-size: .85rem }
.gaps { --tone: var(--gap-color) }
.filled-runs { --tone: var(--caution-color) }
.met { --tone: var(--met-color) }
.short { --tone: var(--gap-color) }
.requirement { --skill: var(--tone) }
.requirement svg { color: var(--tone) }
.findings .credit { color: var(--foreground) }
.findings .combined { color: var(--caution-color) }

.chooser { display: flex; align-items: center; gap: .25rem }
.chooser select { flex: 1; min-width: 0 }

@media (min-width: 68.01rem) {
  .panel { position: sticky; top: .75rem }
  .topic { max-height: calc(100dvh - 5rem); overflow-y: auto }
}
