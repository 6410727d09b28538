.carried {
  position: fixed;
  z-index: 10;
  translate: -50% -50%;
  scale: 1.15;
  filter: drop-shadow(0 10px 10px #000a);
  pointer-events: none;
}
