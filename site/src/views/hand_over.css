.hand-over {
  --code-max-height: 22rem;
  width: min(38rem, 100vw - 2rem);
  max-width: none;
}

h2 { outline: none }
p { color: var(--faint) }

.rows {
  min-width: 0;
  margin-top: 12px;
  overflow: hidden;
  border: 1px solid var(--edge);
  border-radius: 8px;
}
