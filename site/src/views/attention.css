.attention {
  display: grid;
  gap: 14px;
  align-content: start;
  padding-block: 14px;
  overflow-y: auto;
  font-size: 13px;
}

header {
  display: flex;
  align-items: center;
  justify-content: space-between;
  height: 18px;
}

.all-clear {
  display: flex;
  gap: 4px;
  align-items: center;
  color: var(--clear);
  font-size: 12px;
}

ul.bare { display: grid; gap: 4px; margin-top: 6px }
p { margin: 0 }

li {
  padding: 5px 10px;
  border-radius: 6px;
  background: color-mix(in srgb, var(--tone) 12%, transparent);
}

.station,
.overdue {
  display: flex;
  gap: 6px;
  align-items: center;
}

.station { --tone: var(--breach); --badge: 18px }
.overdue { --tone: var(--late) }
.blockage { --tone: var(--held); padding-block: 8px; overflow-wrap: anywhere }

.blockage p { white-space: pre-wrap }
.overdue span { color: var(--faint) }
.trapped { color: var(--held) }
.link { font-size: 12px }

em {
  margin-left: auto;
  color: var(--late);
  font-style: normal;
  font-weight: 700;
}
