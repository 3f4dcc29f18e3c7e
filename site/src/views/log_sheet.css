.log {
  display: flex;
  flex-direction: column;
  border: 1px solid var(--rule);
  border-radius: var(--radius);
  background: var(--sheet);
  font-size: 0.82rem;
  line-height: 1.25;
}

header { display: flex; align-items: center; justify-content: space-between; padding: 6px 6px 2px 12px; }
h2 { margin: 0; outline: none; font-family: var(--font-heading); font-size: 1.25rem; }
p, ol, ul, li { margin: 0; padding: 0; list-style: none; }
small, .ending { display: block; color: var(--faded); font-size: 0.75rem; }

.pages { overflow-y: auto; padding: 4px 12px 12px; outline-offset: -2px; }

.column { border-bottom: 1px solid var(--ink); }
.column li { position: relative; padding-left: 46px; border-top: 1px solid var(--ink); }
.swatch { position: absolute; inset: 0 auto 0 0; width: 38px; border-inline: 1px solid var(--ink); }
.bed { padding-block: 2px 4px; }
.ending { padding: 2px 0 0 46px; }

/* A contact's note hangs from the line between its two rows. */
.contact {
  width: fit-content;
  margin-left: auto;
  padding: 0 6px 1px;
  border-radius: 0 0 4px 4px;
  background: #fbe4e1;
  color: var(--alarm);
  font-size: 0.72rem;
}

.agreed { background: #e2f0dc; color: var(--good); }
.marked { background: var(--ink); color: var(--sheet); font-weight: 600; }
