svg { display: block; width: 100% }
.tail { fill: none; stroke: #2f2219; stroke-width: 6; stroke-linecap: round; transform-origin: 62px 41px; animation: swish 3s ease-in-out infinite }
.eyes { transform-origin: 0 23px; animation: blink 6s infinite }

@keyframes swish {
  50% { rotate: 12deg }
}

@keyframes blink {
  94%, to { scale: 1 1 }
  97% { scale: 1 0.1 }
}
