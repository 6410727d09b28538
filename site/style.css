@import "stet/look";

@palette { color: #38b6f5; gray: cool }

/* Each color has one meaning everywhere on the page. */
:root {
  --hall: #0e1218;
  --panel: #171c24;
  --asphalt: #232a35;
  --edge: #2e3643;
  --ink: #e9edf3;
  --faint: #9ba7b8;

  --advice: #5cc8ff;
  --clear: #5fd68f;
  --breach: #ff7070;
  --late: #ffa24d;
  --held: #ffd23f;
  --hazard: repeating-linear-gradient(135deg, var(--held) 0 6px, #1b1b1b 6px 12px);

  --radius: 8px;
  --font-size: 14px;
}

html,
body,
.hall {
  background: var(--hall);
  color: var(--ink);
  font-variant-numeric: tabular-nums;
}

[data-option="sunroof"] { --option: #ffe08a }
[data-option="tow_bar"] { --option: #c9b0ff }
[data-option="hybrid"] { --option: #8cf0d2 }
[data-option="leather"] { --option: #ffb3d1 }

.panel {
  min-width: 0;
  padding: 10px 14px;
  border: 1px solid var(--edge);
  border-radius: 12px;
  background: var(--panel);
}

.panel h2 {
  margin: 0;
  color: var(--faint);
  font-size: 11px;
  font-weight: 700;
  letter-spacing: 0.09em;
  text-transform: uppercase;
}

/* The move that the adviser recommends. */
.advised { box-shadow: 0 0 0 2px var(--advice), 0 0 14px #5cc8ff55 }

.advised::before {
  content: "Advised";
  position: absolute;
  top: -8px;
  right: 3px;
  padding: 0 5px;
  border-radius: 4px;
  background: var(--advice);
  color: #04202e;
  font-size: 10px;
  font-weight: 700;
  line-height: 13px;
}

/* Dialogs, popovers and the log's table take their colors from these. */
.hall {
  --background: var(--panel);
  --popover: var(--panel);
  --card: var(--panel);
  --border: var(--edge);
  --secondary: #2b3442;
  --muted: var(--asphalt);
}

.bare {
  margin: 0;
  padding: 0;
  list-style: none;
}

.bare > li { margin: 0 }

@media (prefers-reduced-motion: reduce) {
  * {
    animation-duration: 0s !important;
    transition-duration: 0s !important;
  }
}
