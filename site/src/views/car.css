.art {
  display: block;
  width: 100%;
  height: auto;
  overflow: visible;
  rotate: var(--heading, 0deg);
  stroke-linecap: round;
}

.body { stroke: #ffffff59 }
.glass { fill: #10161f }
.tires { stroke: #07090c; stroke-width: 4 }
.hitch { stroke: #c9b0ff; stroke-width: 3 }
.crease { stroke: #00000030 }
.headlights { fill: none; stroke: #fff8d6; stroke-width: 2.4 }
.taillights { fill: none; stroke: #ff4a4a; stroke-width: 2 }

.option {
  display: inline-grid;
  flex: none;
  place-items: center;
  width: var(--badge, 21px);
  height: var(--badge, 21px);
  border-radius: 50%;
  background: var(--option);
  box-shadow: 0 0 0 1.5px #10161f;
  color: #10161f;
}

.option :global(svg) {
  width: 68%;
  height: 68%;
  stroke-width: 2.4;
}

.vehicle {
  position: relative;
  display: block;
  width: var(--car-length, 92px);
  filter: drop-shadow(0 2px 3px #0008);
}

.options {
  position: absolute;
  inset: 0;
  display: flex;
  flex-direction: var(--options-flow, row);
  align-items: center;
  justify-content: center;
}

.car {
  position: relative;
  display: grid;
  gap: 2px;
  justify-items: center;
}

.tag {
  display: flex;
  gap: 0 5px;
  font-size: 11.5px;
  line-height: 14px;
  white-space: nowrap;
}

.due { color: var(--faint) }

.due.late {
  padding: 0 4px;
  border-radius: 4px;
  background: var(--late);
  color: #231200;
  font-weight: 700;
}

.flag {
  position: absolute;
  top: -2px;
  left: -8px;
  padding: 0 4px;
  border: 1px solid var(--held);
  border-radius: 4px;
  background: var(--hall);
  color: var(--held);
  font-size: 10px;
  font-weight: 700;
  line-height: 12px;
  white-space: nowrap;
}

.held .flag {
  background: var(--held);
  color: #231b00;
}

.trapped .vehicle { opacity: 0.6 }

/* A phone's lanes are upright, so a parked car is tall and its tag takes two lines. */
@media (max-width: 760px) {
  :global(.track) .vehicle { width: 48px; height: 64px }
  :global(.track) .art { position: absolute; top: 18px; left: -8px; width: 64px; max-width: none }
  :global(.track) .tag { flex-direction: column; align-items: center; font-size: 10.5px; line-height: 12px }
  :global(.track) .car { gap: 0 }
  :global(.track) .flag { top: -2px; left: 50%; translate: -50% 0; font-size: 9px; line-height: 10px }
}
