figure {
  margin: 0;
  overflow: hidden;
  border: 1px solid var(--border);
  border-radius: calc(var(--radius) * 1.6);
  background: var(--card);
}

.scroller { overflow-x: auto; outline-offset: -3px }

svg {
  display: block;
  width: 100%;
  min-width: 60rem;
  background: linear-gradient(var(--sky), var(--haze) 60%);
  font-size: 12.5px;
  text-anchor: middle;
}

.far-range { fill: light-dark(#a9c3d3, #35495b); opacity: 0.45 }
.ground { fill: url(#slopes); stroke: light-dark(#55675f, #7d8f87); stroke-opacity: 0.5 }
.snow { stop-color: light-dark(#ffffff, #d5dde0) }
.rock { stop-color: light-dark(#b3b6ad, #6c7572) }
.meadow { stop-color: light-dark(#8db27a, #3f6246) }
.forest { stop-color: #27573f }
.day-band { fill: #27573f }
.summit { fill: var(--muted-foreground); font-size: 11px; font-style: italic }
.cross { stroke: var(--muted-foreground); stroke-width: 1.3 }

.marker :is(path, circle) {
  fill: #fff;
  stroke: light-dark(#26302b, #8d9a94);
  stroke-width: 1.4;
  stroke-linejoin: round;
}

.marker.cash-only :is(path, circle) { fill: #f5a524 }
.marker .village { font-size: 14px }

.marker text {
  fill: var(--foreground);
  font-weight: 700;
  paint-order: stroke;
  stroke: var(--haze);
  stroke-width: 3.5;
  stroke-linejoin: round;
}

.day, .marker { cursor: pointer }
.day rect { fill: #fff; opacity: 0 }
.day:hover rect { opacity: 0.12 }
.day.open rect { opacity: 0.25 }
.day.open text { font-weight: 700 }
.day path { stroke: #fff6 }
.day text { fill: #fff }

.chart-paper { fill: var(--card) }
.cash { fill: var(--cash-fill); stroke: var(--cash); stroke-width: 1.3; stroke-linejoin: round }
rect.reserve { fill: #b5483a }
.withdrawal { fill: var(--cash); font-size: 15px; font-weight: 700 }

figcaption {
  --gap: 0.25rem 1.25rem;
  justify-content: center;
  padding: 0 1rem 0.75rem;
  color: var(--muted-foreground);
  font-size: 0.8rem;
}

.key::before {
  content: "";
  display: inline-block;
  width: 0.7rem;
  height: 0.7rem;
  margin-inline-end: 0.4rem;
  border: 1px solid #26302b;
  border-radius: 50%;
  background: #fff;
  vertical-align: -0.05rem;
}

.key.cash-only::before { background: #f5a524 }
.key.in-hand::before { border-color: var(--cash); border-radius: 0; background: var(--cash-fill) }
.key.reserve::before { border: 0; border-radius: 0; background: #b5483a }

@media print {
  svg { min-width: 0 }
}
