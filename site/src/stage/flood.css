.fountain { fill: none; stroke: #b5ecff; stroke-width: 11; stroke-dasharray: 7 33; animation: spurt 160ms linear infinite; }

.bubble { fill: #fff4; stroke: white; stroke-width: 3; animation: rise 700ms ease-out infinite; }

.ruler { fill: var(--paper); stroke-width: 3; }
.ruler text { fill: var(--ink); stroke: none; font-size: 13px; font-weight: 700; text-anchor: end; dominant-baseline: central; }

.tide { transition: translate 250ms linear, opacity 250ms; }
.dry { opacity: 0; }
.waves { fill: #14b4ff47; stroke: #e2f8ff; stroke-width: 4; animation: roll 1.8s linear infinite; }
.backwater .waves { fill: #0080f5a8; stroke: none; animation-duration: 2.9s; animation-direction: reverse; }

.toy, .fish { stroke-width: 4; }
.afloat .toy { animation: bob 900ms ease-in-out infinite alternate; }
.fish { translate: 190px 460px; animation: swim 11s linear infinite; }
.yellow { fill: #ffe14a; }
.orange { fill: #ff8a2b; }
.white { fill: var(--paper); }
.detail { fill: none; }

@keyframes spurt {
  to { stroke-dashoffset: -40; }
}

@keyframes rise {
  70% { opacity: 1; }
  to { translate: 0 -150px; scale: 1.6; opacity: 0; }
}

@keyframes roll {
  to { translate: 80px 0; }
}

@keyframes bob {
  from { rotate: -9deg; }
  to { rotate: 9deg; }
}

@keyframes swim {
  from { translate: -700px 480px; }
  50% { translate: 0 430px; }
  to { translate: 700px 480px; }
}
