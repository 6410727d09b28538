.sheet-field {
  --code-min-height: 7rem;
  --code-max-height: 13rem;
  display: grid;
  grid-template-columns: minmax(0, 1fr);
  gap: 8px;
}

header { display: flex; gap: 12px; align-items: center; justify-content: space-between }
header > :global(button) { flex: none }
p { margin: 0; color: var(--faint); font-size: 12px }
p.replaced { color: var(--late) }

ul.faults {
  max-height: 8rem;
  padding: 6px 10px;
  overflow-y: auto;
  border-radius: 6px;
  background: color-mix(in srgb, var(--breach) 12%, transparent);
  font-size: 12px;
  overflow-wrap: anywhere;
}

.faults b { color: var(--breach) }

.editor p { margin-top: 4px }
.editor:not(:focus-within) p { visibility: hidden }
