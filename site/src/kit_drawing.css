/* The kit stands on a dark rug, in light mode too. */
.kit {
  display: block;
  width: 100%;
  padding: 0.75rem;
  border-radius: calc(var(--radius) * 1.5);
  background: radial-gradient(ellipse at 50% 45%, #43342e, #1f1917 85%);
}

.throne { fill: #171210; stroke: #4f423c; stroke-width: 3 }
.sticks { stroke: #d9b98c; stroke-width: 4; stroke-linecap: round }
.head { fill: #f7f2e8; stroke: #a9adb3; stroke-width: 4 }
.groove { fill: none; stroke: #7a521629 }
.track, .arc { fill: none; stroke-width: 8 }
.track { stroke: #ffffff17 }
.arc { stroke: var(--drummer) }
.warning-sign { fill: #dc2626; stroke: white; stroke-width: 3; stroke-linecap: round }

text { fill: #2b1c08; text-anchor: middle }
.name { font-size: 13px }
.amount { font-size: 19px; font-weight: 750 }

a { text-decoration: none }
.piece:hover, .piece:has(:focus-visible) { filter: brightness(1.08) drop-shadow(0 0 9px #ffd98a80) }

/* On a phone there's only room for the amounts. */
@media (max-width: 40rem) {
  .kit { padding: 0.25rem }
  .name { display: none }
  .amount { font-size: 25px; translate: 0 -5px }
}
