figure { margin: 0 }
.plot { position: relative; display: grid; gap: 0.375rem; margin: 0 1rem 2.5rem; padding-bottom: 0.5rem; border-bottom: 1px solid var(--border) }
.tick { position: absolute; inset-block: 0; border-left: 1px solid var(--border) }
.tick small { position: absolute; top: 100%; translate: -50% 0.25rem; color: var(--muted-foreground) }

.dots { position: relative; margin-bottom: 0.375rem }
.dot { width: 0.85rem; height: 0.85rem; border: 2px solid var(--muted-foreground); border-radius: 50%; background: var(--card) }
.dot.proposed { border: 1px solid var(--card); background: var(--primary) }
.dots .dot { position: absolute; translate: -50% }

.band { position: relative; height: 0.85rem; border: 1px dashed var(--wanted); border-radius: 4px; background: color-mix(in srgb, #f59e0b 22%, var(--card)) }
.band small { position: absolute; top: 50%; left: 100%; translate: 0 -50%; padding-inline: 0.375rem; color: var(--wanted) }
.band.far small { left: auto; right: 100% }

figcaption { column-gap: 1.25rem; font-size: 0.85rem; color: var(--muted-foreground) }
figcaption span { display: flex; align-items: center; gap: 0.375rem }
figcaption .band { width: 1.5rem }

@media (max-width: 44rem) {
  .dots .dot { width: 0.55rem; height: 0.55rem }
  .tick.minor small { display: none }
}
