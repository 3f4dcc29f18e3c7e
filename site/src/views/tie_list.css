.ties { display: grid; gap: 4px; margin-bottom: 8px; }
label { display: flex; align-items: center; gap: 8px; margin: 0; white-space: nowrap; }
select { flex: 1; }
p, ul, li { margin: 0; padding: 0; list-style: none; font-size: 0.75rem; }
p { color: var(--faded); }
li { margin-top: 4px; padding-left: 6px; border-left: 3px solid #5b21b6; }
b { display: block; }
