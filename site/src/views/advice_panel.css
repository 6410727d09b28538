.adviser {
  display: grid;
  gap: 8px;
  padding-bottom: 14px;
}

header {
  display: flex;
  align-items: center;
  justify-content: space-between;
}

.steps { display: grid; gap: 6px }

/* A step keeps its height whatever it says, so the buttons below don't move. */
.step {
  --car-length: 64px;
  --badge: 16px;
  display: grid;
  grid-template-columns: 64px 1fr;
  column-gap: 10px;
  align-content: center;
  min-height: 76px;
  padding: 4px 10px;
  border-radius: 8px;
  background: color-mix(in srgb, var(--advice) 11%, transparent);
}

.picture { grid-row: span 2; align-self: center }
.step b { color: var(--advice) }

p {
  margin: 0;
  color: var(--faint);
  font-size: 12px;
  line-height: 15px;
}

.idle { background: #ffffff08 }
.idle b { color: var(--faint) }

.idle .picture {
  height: 28px;
  border: 1.5px dashed #4a5567;
  border-radius: 9px 14px 14px 9px;
}

.buttons { display: flex; gap: 8px }
.buttons > button { flex: 1 }
