.picture { display: block; width: 100%; height: 100%; background: #05060a }

[data-backdrop="harbor"] { background: linear-gradient(#4a2f6e, #d9667a 40%, #ffb36b 62%) }
[data-backdrop="lighthouse"] { background: linear-gradient(#070f26, #24457e 72%) }
[data-backdrop="cottage"] { background: radial-gradient(circle at 52% 34%, #b8703a, #58301a 70%) }
[data-backdrop="open_sea"] { background: linear-gradient(#8cc6d6, #f6ecd2 56%) }
[data-backdrop="storm"] { background: linear-gradient(#232e3a, #62788a 65%) }
[data-backdrop="cave"] { background: radial-gradient(circle at 50% 45%, #1a6668, #08262e 70%) }

[data-shows="credits"] { background: #05060a }
[data-backdrop][data-shows="recap"] { filter: sepia(0.75) contrast(1.05) }

text { fill: #fff; font-family: Georgia, "Liberation Serif", serif; text-anchor: middle }
.show { fill: #fff3cf; font-size: 27px; font-style: italic }

.previously {
  font-size: 10px;
  letter-spacing: 4px;
  stroke: #0007;
  stroke-width: 1.5px;
  paint-order: stroke;
}

.job { fill: #97a0b3; font-size: 8px; font-style: italic; text-anchor: end }
.name { font-size: 10px; text-anchor: start }
.slate { fill: #aab3c5; font: 17px ui-monospace, "Liberation Mono", monospace }
.leader { fill: none; stroke: #2b3142 }

.picture:has(.name-card) { background: color-mix(in srgb, var(--tone) 18%, #05060a) }

.name-card {
  display: grid;
  align-content: center;
  gap: 4px;
  height: 100%;
  padding: 0 24px 16px;
  text-align: center;
}

.name-card small { color: var(--tone); font-size: 9px; letter-spacing: 2px; text-transform: uppercase }

.name-card p {
  display: -webkit-box;
  margin: 0;
  overflow: hidden;
  color: #fff;
  font: 16px / 1.25 Georgia, "Liberation Serif", serif;
  overflow-wrap: anywhere;
  -webkit-box-orient: vertical;
  -webkit-line-clamp: 3;
}
