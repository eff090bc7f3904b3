.timeline { --label-width: 15rem }
.chart { position: relative; display: grid; gap: .5rem }
.bar-row { display: grid; grid-template-columns: var(--label-width) minmax(0, 1fr); align-items: center }
.bar-row > :first-child { display: flex; flex-wrap: wrap; align-items: baseline; justify-content: space-between; gap: 0 .5rem; padding-right: 1rem; overflow-wrap: anywhere }
.bar-row small { color: var(--tone) }
.track { height: 1.375rem; border-radius: 4px; background: var(--secondary) }
.bar { height: 100%; border-radius: 4px; background: var(--success-mark); transition: background .15s }
.not_tested .bar { background: var(--input) }

.overlay { position: absolute; inset: -.25rem 0 -.25rem var(--label-width); pointer-events: none }
.wait { height: 100%; background: repeating-linear-gradient(135deg, color-mix(in srgb, var(--foreground) 22%, transparent) 0 2px, transparent 2px 7px) }
.marker { position: absolute; top: 0; bottom: -1.25rem; width: 2px; margin-left: -1px; background: var(--primary) }

.scale { display: grid; grid-template-columns: minmax(0, 1fr) auto; column-gap: 1rem; margin-left: var(--label-width); color: var(--muted-foreground) }
/* The slider's ends are at the middles of the first and last days, so its thumb meets the marker. */
.scale input { grid-column: 1 / -1; justify-self: center; max-width: none; margin: 0 }
.what-if { max-width: none; padding: .75rem; border-radius: var(--radius); background: var(--selected) }

@media (width < 40rem) { .timeline { --label-width: 7.5rem } }
