svg { display: block; width: 100%; height: 100% }

.in-winter {
  --sky: #b4c6da; --sun: #fbf6e6; --far-hills: #d3deea; --hills: #e4ecf3; --ground: #f7fafc;
  --leaves: #ffffff55; --roof: #fff; --window: #f4c04f; --flake: #fff;
}

.in-spring {
  --sky: #cbe7ee; --sun: #fff3bd; --far-hills: #b7d8b4; --hills: #a2cd8c; --ground: #bcd992;
  --leaves: #f5c8d5; --roof: #cbaa6c; --window: #8fa9b8; --flake: #fde3ea;
}

.in-summer {
  --sky: #9fd3f0; --sun: #ffe066; --far-hills: #9cc58b; --hills: #e3cb6c; --ground: #a6c56a;
  --leaves: #67a055; --roof: #cf9f4e; --window: #8fa9b8; --flake: #fff9d655;
}

.in-autumn {
  --sky: #f4d7ad; --sun: #f5a85a; --far-hills: #d5b088; --hills: #c3a064; --ground: #cdb274;
  --leaves: #d2732f; --roof: #a37a49; --window: #f4c04f; --flake: #c8581f;
}

rect, path, circle { transition: fill 1s }
.sky { fill: var(--sky) }
.sun { fill: var(--sun) }
.far-hills { fill: var(--far-hills) }
.hills { fill: var(--hills) }
.ground { fill: var(--ground) }
.leaves { fill: var(--leaves) }
.roof { fill: var(--roof); stroke: #6d5a4840; stroke-linejoin: round }
.window { fill: var(--window) }
.cloud { stroke: #fff; stroke-width: 15; stroke-linecap: round; opacity: 0.55 }
.trunk { fill: none; stroke: #8d7460; stroke-width: 4; stroke-linecap: round }
.flake { fill: var(--flake); transform: translateY(-5px); animation: fall linear infinite }

@keyframes fall {
  50% { transform: translate(28px, 70px) }
  to { transform: translate(16px, 155px) }
}
