.sea {
  margin: 0;
  border-radius: var(--radius);
  overflow: hidden;
  color: #eaf6f4;
  background: linear-gradient(#14666b, #0a3542);
}

.wave-map { display: block; width: 100%; height: auto; overflow: visible }

.sold_out { --fill: #d63c26; --edge: #ff9a85; --words: #fff }
.blocked { --fill: #ffdcd3; --edge: #ff9a85; --words: #7d1d0c }
.changed { --fill: #ffeab0; --edge: #ffd05c; --words: #5f4200 }
.holds { --fill: #d9f5e3; --edge: #8fe0ac; --words: #14532d }

.line { fill: none; stroke: var(--edge); stroke-width: 2; opacity: .75 }
.line.lit { stroke: #fff; stroke-width: 3.5; opacity: 1 }
rect { fill: var(--fill); stroke: var(--edge); stroke-width: 1.5 }
text { fill: var(--words); text-anchor: middle; font-size: 11.5px; cursor: default }
.name { font-weight: 700; font-size: 12.5px }
.ring { fill: none; stroke: #fff; opacity: 0; transform-box: fill-box; transform-origin: center; pointer-events: none }

figcaption { display: flex; flex-wrap: wrap; justify-content: center; gap: .25rem 1.25rem; margin: 0; padding: .6rem; font-size: .8rem; color: inherit; background: #0003 }
figcaption span::before { content: ""; display: inline-block; width: .7rem; height: .7rem; margin-inline-end: .4rem; border-radius: 3px; background: var(--fill) }

@media (prefers-reduced-motion: no-preference) {
  .mark { animation: surface .3s backwards }
  .line { stroke-dasharray: 1; animation: rise .3s backwards }
  .ring { animation: spread 1.6s ease-out 2 }
}

@keyframes surface { from { opacity: 0 } }
@keyframes rise { from { stroke-dashoffset: 1 } }
@keyframes spread { from { opacity: .8; transform: scale(.8) } to { transform: scale(2) } }
