.rotor { display: grid; grid-template-columns: 4rem 1fr 9rem; gap: 0.75rem 1.25rem; align-items: center }
small { color: var(--muted-foreground) }
.blades .serial { white-space: normal; overflow-wrap: anywhere }
b { font-weight: 600; font-variant-numeric: tabular-nums }

path.new { fill: var(--primary) }
path.in-service, circle { fill: var(--muted-foreground) }
path.missing { fill: none; stroke: var(--wanted); stroke-dasharray: 3 2 }

.blades { display: grid; grid-template-columns: repeat(3, minmax(0, 1fr)); gap: 0.5rem; margin: 0; padding: 0; list-style: none }
.blades li { display: grid; align-content: center; margin: 0; padding: 0.5rem 0.75rem; border-radius: var(--radius) }
li.new { background: color-mix(in srgb, var(--primary) 11%, transparent) }
li.in-service { background: var(--muted) }
li.missing { border: 1px dashed var(--wanted) }
li.whole { grid-column: 1 / -1 }

.gauge { display: grid }
.track { height: 6px; margin-top: 0.25rem; border-radius: 3px; background: var(--border); overflow: hidden }
.track div { height: 100%; background: var(--primary) }
.over .track div { background: var(--destructive) }

@media (max-width: 44rem) {
  .rotor { grid-template-columns: 1fr }
  svg { display: none }
  .blades li { padding: 0.5rem; font-size: 0.85rem }
}
