@import "stet/look";

@palette { color: #ffc247; gray: cool }

html, body {
  height: 100%;
  overflow: hidden;
  background: #04050f;
}

#sky {
  position: fixed;
  inset: 0;
  width: 100%;
  height: 100%;
  touch-action: none;
}
