header {
  display: flex;
  flex-wrap: wrap;
  gap: 6px 10px;
  align-items: center;
  padding: 10px 0;
}

h1 { margin: 0; font-size: 17px; line-height: 20px }
p { margin: 0; color: var(--faint); font-size: 12px; line-height: 16px }
hgroup { display: grid; gap: 0; margin: 0 }

dl {
  display: flex;
  gap: 32px;
  margin: 0 auto;
}

dt { color: var(--faint); font-size: 11px; line-height: 14px }
dd { margin: 0; font-size: 19px; font-weight: 700; line-height: 22px }
dd small { color: var(--faint); font-size: 12px; font-weight: 400; line-height: 1 }

.breaches { color: var(--breach) }
.late { color: var(--late) }
.tools { display: flex; gap: 4px; align-items: center }

@media (max-width: 760px) {
  header { gap: 6px 8px }
  img { display: none }
  h1 { font-size: 15px }
  dl { order: 1; justify-content: space-around; width: 100% }
  .tools { gap: 2px; margin-left: auto }
}
