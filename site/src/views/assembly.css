.assembly {
  --row: 28px;
  --head: 50px;
  --badge: 19px;
  --heading: 180deg;
  display: grid;
  grid-template-columns: auto minmax(0, 1fr);
  gap: 12px;
}

h2 { height: var(--head) }

.station {
  display: grid;
  grid-template-columns: auto 56px 36px 84px;
  gap: 6px;
  align-items: center;
  height: var(--row);
  font-size: 12.5px;
  white-space: nowrap;
}

.limit { color: var(--faint) }

.strain {
  border-radius: 5px;
  background: var(--asphalt);
  font-size: 11.5px;
  line-height: 20px;
  text-align: center;
}

[data-strain="free"] .strain { color: var(--clear) }

[data-strain="overloaded"] .strain {
  background: var(--breach);
  color: #2a0000;
  font-weight: 700;
}

/* Reversing the row keeps it scrolled to the newest car. */
.scroller {
  display: flex;
  flex-direction: row-reverse;
  overflow-x: auto;
  scrollbar-width: thin;
}

.belt {
  display: flex;
  flex: 1 0 auto;
}

.belt > li {
  position: relative;
  flex: 1 0 var(--car-column, 44px);
  min-width: 0;
}

/* A sheet's numbers can have six digits. */
.belt > .long { --car-column: 44px }

.head {
  display: grid;
  grid-template-columns: calc(var(--car-column, 44px) - 4px);
  place-content: end center;
  height: var(--head);
  padding-bottom: 2px;
  font-size: 11px;
  line-height: 15px;
  text-align: center;
}

.inherited .head { opacity: 0.55 }

.cell {
  display: grid;
  place-items: center;
  height: var(--row);
  border-block: 2px solid transparent;
  background: linear-gradient(#ffffff1c, #ffffff1c) center / 100% 1px no-repeat;
}

.cell.foreseen { background: repeating-linear-gradient(135deg, #ff707088 0 3px, transparent 3px 7px) padding-box }
.cell.crowded { background: color-mix(in srgb, var(--breach) 55%, transparent) padding-box }

.planned { background: color-mix(in srgb, var(--advice) 8%, transparent) }
.planned b { color: var(--advice) }
.planned .cell > :global(.option) { opacity: 0.6 }
.sent + .planned { box-shadow: inset 2px 0 var(--advice) }
.latest { animation: arrive 0.6s ease-out }

.latest::before,
.sent + .planned::before {
  position: absolute;
  z-index: 1;
  top: 0;
  font-size: 10px;
  font-weight: 700;
  line-height: 14px;
  white-space: nowrap;
}

.latest::before { content: "← Sent"; right: 6px; color: var(--faint) }
.sent + .planned::before { content: "Adviser's plan →"; left: 8px; color: var(--advice) }

@keyframes arrive {
  from { background: #ffffff30 }
}

@media (max-width: 760px) {
  .assembly { gap: 6px; padding-inline: 8px }
  h2 { width: 0; white-space: normal }
  .station { grid-template-columns: auto 32px 70px; gap: 4px; font-size: 11px }
  .station b { display: none }
  .belt { --car-column: 27px }
  .head { font-size: 10px }
}
