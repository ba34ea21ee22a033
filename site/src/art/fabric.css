.textures { position: absolute; width: 0; height: 0 }
.picture { display: block; width: 100%; height: 100% }
.swatch { display: inline-block; flex: none; width: 1em; height: 1em; border-radius: 3px; vertical-align: -0.15em }

.square { fill-rule: evenodd; transition: fill 0.7s }
.square[data-condition="holed"] { opacity: 0.6 }
.texture-sound { fill: url(#sound) }
.texture-rubbed { fill: url(#rubbed) }
.texture-thin { fill: url(#thin) }
.texture-threadbare { fill: url(#threadbare) }

.fuzz, .seam, .opening, .fringe { fill: none; stroke-linecap: round }
.fuzz { stroke: #fff3dc; stroke-opacity: 0.62; stroke-width: 0.5 }
.seam { stroke: #2b1c12; stroke-width: 1 }
.opening { stroke: #2b1c12; stroke-opacity: 0.45; stroke-width: 0.7 }
.fringe { stroke: #c9a25a; stroke-width: 1 }
.brass { fill: #f0c75e; stroke: #6b4a12; stroke-width: 0.5 }
.bobble { fill: #fbf1dc; stroke: #2b1c12; stroke-width: 0.7 }
.mark { fill: #fff; stroke: #2b1c12; stroke-width: 0.6; stroke-linejoin: round }
