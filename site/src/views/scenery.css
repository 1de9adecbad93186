.ground { fill: #0b1721 }
.blocks { fill: #10202d }
.hills { fill: #0e2523 }
.ridges { fill: none; stroke: #1d453c; stroke-width: 2; stroke-linejoin: round }

.bank { fill: none; stroke: #0e2523; stroke-width: 92 }
.river { fill: none; stroke: #0f3550; stroke-width: 70 }
.canal { fill: none; stroke: #0f3550; stroke-width: 8 }
.lake { fill: #0f3550; stroke: #0e2523; stroke-width: 22; paint-order: stroke }
.causeway { fill: none; stroke: #1d5248; stroke-width: 4; stroke-linecap: round }
.island { fill: #1d5248 }
.pagoda { fill: #b8934e; stroke: #b8934e; stroke-linejoin: round }

.verges, .roads { fill: none; stroke-linecap: round; stroke-linejoin: round }
.verges { stroke: #0a141c; stroke-width: 21 }
.roads { stroke: #213648; stroke-width: 15 }

text { font: italic 17px Georgia, serif; letter-spacing: 1.5px; text-anchor: middle }
.water-name { fill: #5f9cc4 }
.water-name.small { font-size: 13px }
.hill-name { fill: #4b8a78; font-size: 15px }
