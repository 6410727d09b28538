.signal {
  --lamp: var(--clear);
  --badge: 17px;
  position: relative;
  display: grid;
  gap: 2px;
  align-content: center;
  margin: 4px;
  padding: 0 10px;
  border: 1px solid color-mix(in srgb, var(--lamp) 45%, transparent);
  border-radius: 6px;
  background: color-mix(in srgb, var(--lamp) 10%, transparent);
  text-align: start;
  cursor: pointer;
}

.signal:hover { background: color-mix(in srgb, var(--lamp) 22%, transparent) }
.signal.breach { --lamp: var(--breach) }

.signal.held,
.signal.idle {
  --lamp: var(--held);
  border-color: transparent;
  background: none;
  opacity: 1;
  cursor: default;
}

b,
small {
  display: flex;
  gap: 4px;
  align-items: center;
}

b { color: var(--lamp) }
small { color: var(--faint); font-size: 12px; line-height: 17px }

/* A sheet can name a part at some length. The list of held cars has it in full. */
.held { grid-template-columns: minmax(0, auto) }

.held small {
  display: -webkit-box;
  overflow: hidden;
  overflow-wrap: anywhere;
  -webkit-box-orient: vertical;
  -webkit-line-clamp: 2;
}

@media (max-width: 760px) {
  .signal {
    --badge: 13px;
    gap: 0;
    margin: 2px;
    padding: 0;
    text-align: center;
  }

  b { flex-direction: column; gap: 0; font-size: 11px; line-height: 14px }
  .word { flex-basis: 100% }
  small { flex-wrap: wrap; gap: 0; justify-content: center; font-size: 9.5px; line-height: 11px }
}
