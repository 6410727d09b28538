.buffer {
  --slot: calc(100% / var(--places));
  display: grid;
  gap: 4px;
  padding: 8px;
}

.lane {
  display: grid;
  grid-template-columns: 64px 1fr 152px;
  height: 66px;
  border-radius: 8px;
  background: var(--asphalt);
}

.lane.target { box-shadow: 0 0 0 2px var(--ink); background: #303a4a }
.lane.closed { opacity: 0.45 }
.lane.closed.target { box-shadow: 0 0 0 2px var(--breach) }

.entry {
  position: relative;
  display: grid;
  place-content: center;
  justify-items: center;
  margin: 4px;
  border: 1px solid #4a5567;
  border-radius: 6px;
  line-height: 1.15;
  cursor: pointer;
}

.entry b { font-size: 20px }

.entry small {
  display: flex;
  align-items: center;
  color: var(--faint);
  font-size: 11px;
}

.entry:hover { background: #ffffff14 }

.entry[aria-disabled="true"] {
  border-color: transparent;
  background: none;
  opacity: 0.55;
  cursor: default;
}

.track {
  position: relative;
  overflow: hidden;
  background: linear-gradient(to right, #ffffff17 1px, transparent 1px) 0 50% / var(--slot) 60% repeat-x;
}

.track > li {
  position: absolute;
  inset: 0 calc(var(--place) * var(--slot)) 0 auto;
  display: grid;
  place-items: center;
  width: var(--slot);
  padding-top: 3px;
  transition: right 0.5s ease;
  animation: drive-in 0.6s ease-out;
}

.track > .trapped,
.track > .held {
  background: repeating-linear-gradient(135deg, #ffd23f14 0 8px, transparent 8px 16px);
}

/* A held car has a barrier across its nose. */
.track > .held::after {
  content: "";
  position: absolute;
  inset: 4px 1px 4px auto;
  width: 6px;
  border-radius: 3px;
  background: var(--hazard);
}

.track > .leaving {
  --place: -1;
  padding: 0 0 13px;
  animation: drive-off 0.5s ease;
}

@keyframes drive-off {
  from { right: 0 }
}

@keyframes drive-in {
  from { right: 100% }
}
