.hall {
  max-width: 1560px;
  margin: 0 auto;
  padding: 0 16px 16px;
  outline: none;
}

.floor {
  display: grid;
  gap: 8px;
  align-content: start;
  min-width: 0;
}
