ol, ul { margin: 0; padding: 0; list-style: none; }
svg { display: block; width: 100%; height: 12px; shape-rendering: crispEdges; }

.legend { container-type: inline-size; }
.legend ol { display: grid; grid-template-columns: repeat(var(--columns, 3), 1fr); row-gap: 4px; }
.legend li { margin: 0; color: var(--faded); font-size: 0.66rem; text-align: center; white-space: nowrap; }
.legend svg { height: 11px; margin-bottom: 1px; border-block: 1px solid #2b211880; }

/* A rock needs 55 pixels, and these columns share out the fifteen so that none is left alone. */
@container (min-width: 275px) { .legend ol { --columns: 5; } }
@container (min-width: 440px) { .legend ol { --columns: 8; } }
@container (min-width: 825px) { .legend ol { --columns: 15; } }

.tray { display: grid; grid-template-columns: repeat(auto-fill, minmax(160px, 1fr)); gap: 6px; }

.core {
  position: relative;
  margin: 0;
  padding: 4px 8px 6px;
  border: 1px solid var(--rule);
  border-radius: var(--radius);
  background: var(--sheet);
  font-size: 0.82rem;
}

.core header { display: flex; justify-content: space-between; }
.core p { margin: 3px 0 0; font-size: 0.7rem; line-height: 1.2; }

/* The whole card opens the core's log. */
.core button { display: flex; align-items: center; gap: 4px; white-space: nowrap; }
.core button::after { content: ""; position: absolute; inset: 0; }
.core button :global(svg) { color: var(--primary-text); }
.core:hover { border-color: var(--primary); }
.core:has([aria-expanded="true"]) { border-color: var(--primary); box-shadow: inset 0 0 0 1px var(--primary); }

.agreement { display: flex; align-items: center; gap: 2px; color: var(--alarm); font-weight: 600; }
.matched .agreement { color: var(--good); }

.strips {
  display: grid;
  grid-template-columns: auto 1fr;
  align-items: center;
  gap: 2px 6px;
  color: var(--faded);
  font-size: 0.66rem;
  line-height: 1;
}
