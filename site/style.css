@import "stet/look";

/* Slate blue does the work, so that green, amber and red are left to mean a pass, a failure and a serious fault. */
@palette { color: #27537f; gray: warm }

:root { --hi-vis: #f7c325 }

.brand-mark { display: inline-grid; place-items: center; width: 2rem; height: 2rem; border-radius: var(--radius); background: var(--hi-vis); color: #1c1917 }
.brand-mark svg { color: inherit }
.who { display: flex; align-items: center; gap: .5rem; color: inherit; text-decoration: none }
td .who { min-width: 12rem; padding-block: .25rem; overflow-wrap: anywhere }
.address { display: block; color: var(--muted-foreground); font-size: .875rem; font-weight: 400; overflow-wrap: anywhere }
.short-form { max-width: 26rem }
dialog form, .preview, .under-way, .what-if { overflow-wrap: anywhere }

.refusal { display: grid; justify-items: center; gap: 1.25rem; padding: 12vh 1rem; text-align: center }
.doorway { max-width: 28rem; padding-top: 10vh }
.doorway > .brand { display: flex; align-items: center; justify-content: center; gap: .625rem; font-size: 1.25rem; font-weight: 650 }

.sign-in { width: 100%; max-width: 24rem; border-top: 4px solid var(--hi-vis); margin-inline: auto }
.signed-out { visibility: hidden }
.sign-in-again { width: 26rem; border: 0; background: none; box-shadow: none }
.sign-in-again[open] { display: grid; gap: 1rem }
.sign-in-again > .row { order: -1 }
.sign-in-again::backdrop { background: var(--background) }
fieldset[name=code] { display: contents }

/* The test */
.section-summary { flex: 1; min-width: 0; display: grid; grid-template-columns: minmax(0, 1fr) 7rem 13rem; gap: .5rem 2rem; align-items: start; padding-block: .375rem; overflow-wrap: anywhere }
.section-summary :is(h3, p, dl, dd) { margin: 0 }
.section-summary dl { display: block }
.section-summary dt { font-size: .8125rem; font-weight: 400; color: var(--muted-foreground) }
.section-summary dd:not(.muted) { font-weight: 550 }
.link-choices { display: grid; grid-template-columns: 1fr 1fr; gap: .5rem 1rem }
@media (width < 48rem) {
  .section-summary { grid-template-columns: auto 1fr; gap: .5rem 1rem }
  .section-summary > div { grid-column: 1 / -1 }
}
.field-pair { display: grid; grid-template-columns: 1fr 1fr; gap: 1rem; align-items: start }

/* Each result has one color, wherever it's shown. */
.passed { --tone: var(--success) }
.failed { --tone: var(--warning) }
.serious_fault, .canceled { --tone: var(--destructive) }
.expired { --tone: var(--primary-text) }
.not_tested { --tone: var(--muted-foreground) }
.sign { flex: none; display: inline-grid; place-items: center; width: 2rem; height: 2rem; border-radius: var(--radius); color: var(--tone); background: color-mix(in srgb, var(--tone) 13%, transparent) }
.sign svg { color: inherit; stroke-width: 2.5 }

/* A trainee's page */
#trainee-heading { scroll-margin-top: 6rem }
.page-title { flex: 1 1 auto; overflow-wrap: anywhere }
.page-title > .address { flex-basis: 100% }
.outlook { --gap: 1.25rem }
.next-attempt, .under-way { border-top: 4px solid var(--hi-vis) }
.figures { display: grid; grid-template-columns: 1fr 1fr; gap: 1rem; margin: 0 }
.figures dt { color: var(--muted-foreground); font-weight: 400 }
.figures dd { margin: 0 }
.figures dt + dd { font-size: clamp(1.375rem, 4vw, 2rem); font-weight: 700; line-height: 1.25; letter-spacing: -.02em }
.due strong { font-size: 1rem; overflow-wrap: anywhere }
.due small { white-space: normal }
:is(.deadline, .preview p) strong { white-space: nowrap }
.deadline { padding: .75rem; border-radius: var(--radius); background: color-mix(in srgb, var(--hi-vis) 22%, transparent) }
.expiries { margin: 0; padding: 0 0 0 .375rem; list-style: none }
.expiries li { position: relative; display: grid; margin: 0; padding: 0 0 1rem 1.25rem; border-left: 2px solid var(--border) }
.expiries li:last-child { padding-bottom: 0; border-color: transparent }
.expiries li::before { content: ""; position: absolute; left: -7px; top: .25rem; width: 12px; height: 12px; border-radius: 50%; background: var(--primary) }
.expiries small { color: var(--muted-foreground) }
.qualified { display: flex; align-items: center; gap: 1.25rem; padding: 1.75rem; border-radius: var(--radius); color: var(--success); background: var(--success-soft) }
.qualified svg { flex: none; width: 3.5rem; height: 3.5rem }
.qualified h2 { font-size: 1.5rem; color: inherit }

/* The roster */
.pass-strips { display: grid; grid-template-columns: auto minmax(0, 1fr); gap: .375rem .625rem; padding-block: .375rem; text-align: start }
.pass-strips > small { line-height: 1.25rem; white-space: nowrap }
.pass-strip { display: flex; flex-wrap: wrap; gap: .25rem .75rem; font-size: .8125rem; font-weight: 600 }
.pass-strip.quiet { font-weight: 400; color: var(--muted-foreground) }
.pass-strip > span { position: relative; z-index: 1; display: flex; align-items: center; gap: .25rem; overflow-wrap: anywhere }
.pass-strip .sign { width: 1.25rem; height: 1.25rem }
.pass-strip svg { width: .875rem; height: .875rem }
.stats { margin-bottom: 2rem }
.withdrawn { margin: .25rem 0 0 -.4375rem }
.expiring { color: var(--warning); font-weight: 650 }

/* The marking sheet, whose targets are big enough for a tablet in a truck's cab. */
.sheet-name { position: sticky; top: 3.25rem; z-index: 2; display: flex; flex-wrap: wrap; align-items: baseline; gap: 0 .75rem; max-width: none; padding: .5rem 1rem; border-radius: var(--radius); background: var(--hi-vis); color: #1c1917; font-size: 1rem }
.sheet-name > span { overflow: hidden; text-overflow: ellipsis; white-space: nowrap }
.sheet-name > .address { color: inherit }
.marking { display: grid; grid-template-columns: minmax(0, 1fr) 21rem; gap: 1.25rem; align-items: start; max-width: none }
.marking :is(input, textarea) { scroll-margin-top: 9rem }
.marking > aside { position: sticky; top: 6.5rem; max-height: calc(100dvh - 8rem); overflow-y: auto; border-top: 4px solid var(--hi-vis) }
.marking > aside > * { flex: none }
.marking > aside > button { width: 100%; min-height: 2.75rem }
.section-marks { --gap: .75rem; overflow-wrap: anywhere }
.section-marks textarea { width: 100%; min-height: 0 }
.outcomes { display: grid; grid-template-columns: repeat(4, 1fr); gap: .5rem }
.outcomes label { position: relative; display: flex; align-items: center; gap: .5rem; min-height: 3rem; padding: .375rem .5rem; border: 1px solid var(--input); border-radius: var(--radius); font-weight: 550; cursor: pointer }
.outcomes input { position: absolute; inset: 0; width: 100%; height: 100%; margin: 0; opacity: 0; cursor: pointer }
.outcomes label:has(:checked) { border-color: var(--tone); background: var(--tone); color: var(--background) }
.outcomes label:has(:checked) .sign { color: inherit }
.outcomes label:has(:focus-visible) { outline: 2px solid var(--ring); outline-offset: 2px }
.outcomes .field-error { grid-column: 1 / -1 }
@media (width < 60rem) {
  .marking { grid-template-columns: minmax(0, 1fr) }
  .marking > aside { position: static; max-height: none }
}
@media (width < 40rem) { .outcomes { grid-template-columns: 1fr 1fr } }

/* Past attempts */
.past-attempt > header { align-items: baseline }
.past-attempt.card > * { margin-block: 0; max-width: none }
.past-attempt > header > * { margin-block: 0 }
.past-marks { display: grid; grid-template-columns: repeat(auto-fill, minmax(min(100%, 17rem), 1fr)); gap: 1rem; margin: 0; padding: 0; list-style: none }
.past-marks li { display: flex; align-items: start; gap: .75rem; margin: 0; overflow-wrap: anywhere }
.past-marks li > div { display: grid; line-height: 1.3 }
.past-marks small { color: var(--muted-foreground) }
.past-marks q { margin-top: .25rem; white-space: pre-line }
.past-attempt .alert, .abandoned p, .report { overflow-wrap: anywhere }
.report q { white-space: pre-line }
.struck :is(h3, .past-marks strong) { text-decoration: line-through }
.struck .sign { --tone: var(--muted-foreground) }

/* Results */
.shares { display: flex; width: 100%; min-width: 6rem; height: .875rem; overflow: hidden; border-radius: 4px; background: var(--secondary) }
.shares .passed { background: var(--success-mark) }
.shares .failed { background: var(--hi-vis) }
.shares .serious_fault { background: var(--destructive-fill) }
