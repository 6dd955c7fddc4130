@import "stet/look";
@import "./styles/frame.css";
@import "./styles/calendar.css";
@import "./styles/blocks.css";
@import "./styles/panels.css";
@import "./styles/map.css";
@import "./styles/narrow.css";

@palette { color: #14688c }

:root {
  --font-size: 14px;
  --page: light-dark(#f1f4f3, #0d1418);
  --sheet: light-dark(#fff, #151f25);
  --dam-lane: light-dark(#fbf9f3, #1b252a);
  --rule: light-dark(#d8e0e2, #2e3d45);
  --faint-rule: light-dark(#1b3a4a0d, #ffffff0a);
  --ink: light-dark(#1b3a4a, #d5e6ee);
  --water: light-dark(#4d8fb3, #5ea6cc);
  --flood: light-dark(#c9242f, #ff7b7b);
  --safe: light-dark(#1d7a4c, #62d197);
}

/* Background flow, then the releases, then spills. Red is kept for floods. */
.tint-0 { --tint: light-dark(#bcd6e4, #3b596b) }
.tint-1 { --tint: #f2ae3d }
.tint-2 { --tint: #a48cf2 }
.tint-3 { --tint: #45c4a8 }
.tint-4 { --tint: #ee8fc4 }
.tint-5 { --tint: #abc94d }
.tint-6 { --tint: #5fb0f5 }
.tint-7 { --tint: #cb9d7b }
.tint-8 { --tint: light-dark(#51667d, #93a3b8) }

.above { color: var(--flood); font-weight: 600 }
