.assembly {
  --row: 28px;
  --head: 50px;
  --badge: 19px;
  --heading: 180deg;
  display: grid;
  grid-template-columns: auto minmax(0, 1fr);
  gap: 12px;
}

h2 { height: var(--head) }

.station {
  display: grid;
  grid-template-columns: auto 56px 36px 84px;
  gap: 6px;
  align-items: center;
  height: var(--row);
  font-size: 12.5px;
  white-space: nowrap;
}

.limit { color: var(--faint) }

.strain {
  border-radius: 5px;
  background: var(--asphalt);
  font-size: 11.5px;
  line-height: 20px;
  text-align: center;
}

[data-strain="free"] .strain { color: var(--clear) }

[data-strain="overloaded"] .strain {
  background: var(--breach);
  color: #2a0000;
  font-weight: 700;
}

/* Reversing the row keeps it scrolled to the newest car. */
.scroller {
  display: flex;
  flex-direction: row-reverse;
  overflow-x: auto;
  scrollbar-width: thin;
}

.belt {
  display: flex;
  flex: 1 0 auto;
}

.belt > li {
  position: relative;
  flex: 1 0 44px;
  min-width: 0;
}

.head {
  display: grid;
  grid-template-columns: 40px;
  place-content: end center;
  height: var(--head);
  padding-bottom: 2px;
  font-size: 11px;
  line-height: 15px;
  text-align: center;
}

.inherited .head { opacity: 0.55 }

.cell {
  display: grid;
  place-items: center;
  height: var(--row);
  border-block: 2px solid transparent;
  background: linear-gradient(#ffffff1c, #ffffff1c) center / 100% 1px no-repeat;
}

.cell.crowded { background: color-mix(in srgb, var(--breach) 55%, transparent) padding-box }

.latest { animation: arrive 0.6s ease-out }

@keyframes arrive {
  from { background: #ffffff30 }
}
