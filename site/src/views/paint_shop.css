.paint-shop { padding-bottom: 4px }

header {
  display: flex;
  gap: 12px;
  align-items: baseline;
  justify-content: space-between;
}

header p {
  margin: 0;
  color: var(--faint);
  font-size: 12px;
}

.queue {
  --heading: 180deg;
  position: relative;
  height: 72px;
  overflow: auto hidden;
  scrollbar-width: none;
  outline-offset: -2px;  /* The mask would hide a ring outside it. */
  mask-image: linear-gradient(to left, transparent, #000 50px);
}

.queue > li {
  position: absolute;
  top: 4px;
  left: calc(var(--place) * 124px);
  display: grid;
  place-items: center;
  width: 116px;
  height: 66px;
  transition: left 0.45s ease, opacity 0.45s;
}

/* With hundreds at the gate, moving and painting those that are out of sight would slow each move. */
.queue > li:nth-child(n + 49) {
  content-visibility: auto;
  overflow-clip-margin: 8px;
  transition: none;
}

.wet { opacity: 0.55 }

.hint {
  margin-right: auto;
  color: var(--ink);
}

.arriving {
  border: 1.5px dashed var(--ink);
  border-radius: 10px;
  background: #ffffff12;
  cursor: grab;
  touch-action: none;
  user-select: none;
}

.picked-up { opacity: 0.3 }

@media (max-width: 760px) {
  header { flex-wrap: wrap; gap: 0 12px }
  .hint { display: none }
  .queue { --car-length: 76px; --badge: 17px }
}
