p {
  --tone: var(--late);
  display: flex;
  gap: 8px;
  align-items: center;
  min-height: 36px;
  margin: 0;
  padding: 2px 4px 2px 14px;
  border: 1px solid var(--tone);
  border-radius: 10px;
  background: color-mix(in srgb, var(--tone) 14%, transparent);
  font-size: 13px;
}

p > :global(svg) { flex: none; color: var(--tone) }
b { color: var(--tone) }
button { margin-left: auto }

.now { --tone: var(--breach) }
.stopped { --tone: var(--held) }

.calm {
  --tone: var(--faint);
  border-color: transparent;
  background: none;
  color: var(--faint);
}
