.hall {
  max-width: 1560px;
  margin: 0 auto;
  padding: 0 16px 16px;
  outline: none;
}

.board {
  display: grid;
  grid-template-columns: minmax(0, 1fr) 312px;
  gap: 8px;
}

.floor,
aside {
  display: grid;
  grid-template-columns: minmax(0, 1fr);
  gap: 8px;
  align-content: start;
  min-width: 0;
}

/* Narrower columns let more of the finished line show at once. */
.summary { --car-column: 30px }

/* The floor sets the height, and a long list of alerts scrolls. */
aside {
  grid-template-rows: auto minmax(0, 1fr);
  contain: size;
}

@media (max-width: 1100px) {
  .board { grid-template-columns: minmax(0, 1fr) }

  aside {
    grid-template: auto / repeat(auto-fit, minmax(290px, 1fr));
    contain: none;
  }
}

@media (max-width: 760px) {
  .hall { padding-inline: 6px }
}
