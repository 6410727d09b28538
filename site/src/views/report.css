.report {
  display: grid;
  gap: 20px;
  padding: 22px;
}

header {
  display: flex;
  flex-wrap: wrap;
  gap: 12px 8px;
  align-items: center;
}

hgroup { margin-right: auto }
h3 { margin: 4px 0; font-size: 28px; line-height: 1.15; outline: none }
h4 { margin: 0 0 10px; font-size: 14px }
p { margin: 0; color: var(--faint) }
p[role="status"] { color: var(--advice); font-size: 16px }

.measures {
  display: grid;
  grid-template-columns: repeat(auto-fit, minmax(230px, 1fr));
  gap: 8px;
}

.measure {
  padding: 14px;
  border-radius: 10px;
  background: var(--asphalt);
}

dl { display: grid; gap: 6px; margin: 0 }
dl > div { display: grid; grid-template-columns: 70px 1fr; align-items: center }
dt { color: var(--faint); font-size: 13px }
dd { display: flex; gap: 8px; align-items: center; margin: 0; font-weight: 700 }

.bar {
  min-width: 2px;
  height: 14px;
  border-radius: 0 4px 4px 0;
  background: #677386;
  transition: width 0.5s ease;
}

.yours .bar { background: var(--ink) }
.by-adviser .bar { background: var(--advice) }
