svg { display: block; height: 100%; margin: 0 auto; overflow: visible }
.build-child { transform: scale(0.76); transform-origin: 0 129px }
.pleased { animation: hop 0.5s }
.sleeves, .plaits, .feature { fill: none; stroke-linecap: round }
.sleeves { stroke: #c9b791; stroke-width: 9 }
.plaits { stroke-width: 6; stroke-dasharray: 1 4.5 }
.feature { stroke: #22160f }

@keyframes hop {
  40% { transform: translateY(-7px) }
}
