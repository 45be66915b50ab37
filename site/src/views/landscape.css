.landscape * { transition: fill 0.9s, stop-color 0.9s, opacity 0.9s, translate 0.9s }

.dusk { --zenith: #3d3566; --horizon: #f0996a; --far: #7a5578; --near: #504463; --green: #4f7a4a; --stone: #8b8494 }
.night { --zenith: #0e1230; --horizon: #2c3466; --far: #222950; --near: #1a2040; --green: #2c4c44; --stone: #565a78 }
.day { --zenith: #6db4e4; --horizon: #d9eee6; --far: #9cc5ae; --near: #7fb386; --green: #58984c; --stone: #a9a3ad }

.zenith { stop-color: var(--zenith) }
.horizon { stop-color: var(--horizon) }
.far-hills { fill: var(--far) }
.near-hills { fill: var(--near) }
.grass { fill: var(--green) }
.pine { fill: color-mix(in srgb, var(--green), black 38%) }
.gatehouse { fill: var(--stone); stroke: #17121c; stroke-width: 2 }
.plaster { fill: color-mix(in srgb, var(--stone), #f4e3bd 45%) }
.roof { fill: color-mix(in srgb, var(--stone), #8c2f28 70%) }
.timber { fill: #3a2718 }
.window { fill: #ffc861 }

.starlight { stroke: #fff6dc; stroke-width: 2.5; stroke-linecap: round; opacity: 0.3 }
.sun { fill: #ffe29a; translate: 0 30px }
.moon { fill: #f4efd8; opacity: 0 }
.night .starlight, .night .moon { opacity: 1 }
.night .sun { translate: 0 70px }
.day .sun { translate: 0 0 }
.day .starlight { opacity: 0 }

.buried { fill: none; stroke: #e9d9b21c; stroke-width: 3; stroke-linecap: round }
.sign { font: bold 10.5px var(--font-serif); fill: #3a2718; text-anchor: middle }
.bearings path { stroke: #ffffff14; stroke-dasharray: 3 6 }
.bearings text { font: bold 16px var(--font-serif); fill: #c9b394; text-anchor: middle }

@media (max-width: 560px) {
  .bearings text { font-size: 25px }
}
