.particulars { display: grid; grid-template-columns: repeat(auto-fill, minmax(max(9rem, 21%), 1fr)); gap: 0.75rem 1.5rem }
.particulars > div { display: block }
dt { color: var(--muted-foreground); font-size: 0.875rem; font-weight: 400 }
dd { margin: 0; font-weight: 600; overflow-wrap: anywhere }

.certified { padding: 0; list-style: none }
.certified > li { margin: 0; padding-block: 0.625rem; border-top: 1px solid var(--border); break-inside: avoid }
h2 { margin: 0 0 0.25rem; font-size: 1rem }
.total { margin-top: 0; padding-top: 0.75rem; border-top: 2px solid; max-width: none; font-size: 1.125rem; font-weight: 600; break-before: avoid }

/* On paper it's black on white, and a set takes one line, however narrow the sheet. */
@media print {
  .actions, .certified :global(:is(svg, .track)) { display: none }
  h1, .particulars, .certified, .total { --muted-foreground: #000; --border: #000; color: #000 }
  .certified > li { display: grid; grid-template-columns: 3.5rem 1fr; align-items: center; padding-block: 0.25rem }
  .certified :global(.rotor) { grid-template-columns: 1fr 8rem }
  .certified :global(.blades li) { padding-block: 0; background: none }
}
