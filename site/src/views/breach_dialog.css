.ahead { color: var(--late) }

figure {
  margin: 12px 0;
  padding: 12px;
  border-radius: 10px;
  background: var(--asphalt);
}

figcaption {
  display: flex;
  flex-wrap: wrap;
  gap: 2px 6px;
  align-items: center;
  margin: 0 0 10px;
  color: var(--ink);
  font-size: 14px;
}

ol {
  --heading: 180deg;
  --badge: 16px;
  display: flex;
  gap: 4px;
}

li {
  flex: 0 1 84px;
  min-width: 0;
  padding: 6px 4px 4px;
  border: 1px solid transparent;
  border-radius: 8px;
  font-size: 12px;
  opacity: 0.55;
}

li > span {
  display: flex;
  flex-wrap: wrap;
  gap: 0 4px;
  align-items: center;
  justify-content: center;
  margin-top: 4px;
}

.needs { opacity: 1 }
li:last-child { border-color: var(--breach) }

/* A sheet's numbers can have six digits. */
ol:has(.long) { flex-wrap: wrap }
li.long { flex-basis: 52px }
