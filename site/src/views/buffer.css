.buffer {
  --slot: calc(100% / var(--places));
  --car-length: min(92px, 86cqw);
  display: grid;
  gap: 4px;
  padding: 8px;
}

.lane {
  display: grid;
  grid-template-columns: 64px 1fr 152px;
  height: var(--lane-width, 66px);
  border-radius: 8px;
  background: var(--asphalt);
}

.lane.target { box-shadow: 0 0 0 2px var(--ink); background: #303a4a }
.lane.closed { opacity: 0.45 }
.lane.closed.target { box-shadow: 0 0 0 2px var(--breach) }

.entry {
  position: relative;
  display: grid;
  place-content: center;
  justify-items: center;
  margin: 4px;
  border: 1px solid #4a5567;
  border-radius: 6px;
  line-height: 1.15;
  cursor: pointer;
}

.entry b { font-size: 20px }

.entry small {
  display: flex;
  align-items: center;
  color: var(--faint);
  font-size: 11px;
}

.entry:hover { background: #ffffff14 }

.entry[aria-disabled="true"] {
  border-color: transparent;
  background: none;
  opacity: 0.55;
  cursor: default;
}

.track {
  position: relative;
  overflow: hidden;
  background: linear-gradient(to right, #ffffff17 1px, transparent 1px) 0 50% / var(--slot) 60% repeat-x;
}

.track > li {
  container-type: inline-size;
  position: absolute;
  inset: 0 calc(var(--place) * var(--slot)) 0 auto;
  display: grid;
  place-items: center;
  width: var(--slot);
  padding-top: 3px;
  transition: right 0.5s ease;
  animation: drive-in 0.6s ease-out;
}

.track > .trapped,
.track > .held {
  background: repeating-linear-gradient(135deg, #ffd23f14 0 8px, transparent 8px 16px);
}

/* A held car has a barrier across its nose. */
.track > .held::after {
  content: "";
  position: absolute;
  inset: 4px 1px 4px auto;
  width: 6px;
  border-radius: 3px;
  background: var(--hazard);
}

.track > .leaving {
  --place: -1;
  padding: 0 0 13px;
  animation: drive-off 0.5s ease;
}

@keyframes drive-off {
  from { right: 0 }
}

@keyframes drive-in {
  from { right: 100% }
}

/* A large screen gets larger cars. */
@media (min-width: 1400px) and (min-height: 880px) {
  .buffer { --lane-width: 80px; --car-length: min(116px, 86cqw); --badge: 25px }
}

/* On a phone the lanes stand side by side, and the cars drive down them. */
@media (max-width: 760px) {
  .buffer {
    --heading: 90deg;
    --options-flow: column;
    --badge: 17px;
    grid-auto-columns: minmax(0, 1fr);
    grid-auto-flow: column;
    gap: 3px;
    padding: 4px;
  }

  .lane {
    grid-template: 60px calc(var(--places) * 96px) 68px / minmax(0, 1fr);
    height: auto;
  }

  .track { background: linear-gradient(#ffffff17 1px, transparent 1px) 50% 0 / 60% var(--slot) repeat-y }

  .track > li {
    inset: auto 0 calc(var(--place) * var(--slot));
    width: auto;
    height: var(--slot);
    padding: 0;
    transition: bottom 0.5s ease;
    animation-name: drive-down;
  }

  .track > .held::after { inset: auto 4px 0; width: auto; height: 4px }
  .track > .leaving { opacity: 0; animation: none }
}

@keyframes drive-down {
  from { bottom: 100% }
}
