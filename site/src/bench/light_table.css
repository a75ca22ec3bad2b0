.light-table {
  position: relative;
  width: min(100%, max(22rem, 100svh - 16.5rem));
  overflow: clip;
  border-radius: 12px;
  background: radial-gradient(closest-side, #fff 70%, #fff6dc 140%);
  box-shadow: 0 0 0 5px #0d1c19, 0 0 50px 8px #fff3c455;
  animation: switch-on 0.6s;
}

@keyframes switch-on { from { filter: brightness(0.6) } }
