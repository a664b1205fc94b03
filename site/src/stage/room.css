.flat { stroke: none; }
.stripe { fill: #258b88; stroke: none; }
.paneling { fill: #1c6a70; stroke-width: 4; }
.panels { stroke: #175b63; stroke-width: 52; stroke-dasharray: 100 24; stroke-linecap: butt; }
.spotlight { fill: #fff7b8; stroke: none; opacity: 0.55; }
.floor { fill: #d6935a; stroke-width: 4; }
.board { stroke: #ac6c3f; stroke-width: 3; }

.fine { stroke-width: 3; }
.thin { fill: none; stroke-width: 3; }
.legs { fill: none; stroke-width: 7; }
.paper { fill: var(--paper); }
.gilt { fill: var(--gold); }
.backdrop { fill: #6a2750; stroke-width: 3; }
.sitter { fill: #f5c59c; }
.guffaw { fill: #b3264a; }
.staff { stroke-width: 1; }
.note { fill: var(--ink); }
text { fill: #b3264a; stroke: none; font: 800 22px var(--font-heading); text-anchor: middle; }

.curtain { position: absolute; top: 0; left: 0; width: 11%; height: 100%; stroke: var(--ink); stroke-width: 4; }
.curtain.right { right: 0; left: auto; scale: -1 1; }
.velvet { fill: #cf2f52; }
.folds { fill: none; stroke: #9c1c40; stroke-width: 7; }
