.new-shift { width: min(33rem, 100vw - 2rem); max-width: none }

.rosters,
.fields {
  display: grid;
  grid-template-columns: repeat(3, minmax(0, 1fr));
  gap: 8px;
  align-items: end;
}

.rosters { align-items: stretch }

.rosters label {
  display: flex;
  flex-wrap: wrap;
  gap: 4px 8px;
  align-content: start;
  align-items: center;
  padding: 10px;
  border: 1px solid var(--edge);
  border-radius: 8px;
  cursor: pointer;
}

.rosters label:has(:checked) {
  border-color: var(--advice);
  background: color-mix(in srgb, var(--advice) 11%, transparent);
}

.rosters small { flex-basis: 100%; font-size: 12px }
.rosters .own { grid-column: 1 / -1 }
.rosters .own small { flex-basis: auto; margin-left: auto }
form > p { margin: -8px 0 0; font-size: 12px }
form > p:not(.danger) { color: var(--faint) }
.limits { display: grid; gap: 6px }

.limit {
  display: grid;
  grid-template-columns: auto 1fr auto 60px auto 60px;
  gap: 8px;
  align-items: center;
  white-space: nowrap;
}

@media (max-width: 480px) {
  .rosters { grid-template-columns: 1fr }
  .rosters small { flex-basis: auto; margin-left: auto }
  .limit { grid-template-columns: 1fr auto 56px auto 56px; gap: 5px; font-size: 12px }
  .limit > :global(.option) { display: none }
}
