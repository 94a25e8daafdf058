.printed { display: block; fill: black; font-family: Arial, Helvetica, sans-serif; font-size: 4px }
.title { font: 700 8px var(--font-heading) }
.bar { fill: none; stroke: black; stroke-width: .3 }

.square { fill: white; stroke: black; stroke-width: .2 }
.red-face .square { fill: var(--paper-red) }

/* It's wide enough that half of it can be seen, on a fold or along the cut. */
.fold-line { fill: none; stroke: black; stroke-width: .7; stroke-dasharray: 3 2; stroke-dashoffset: 1.5 }

.label { font-weight: 700; text-anchor: middle; dominant-baseline: central }
.underlined { text-decoration: underline }

@media screen {
  .printed { width: 100%; height: auto; padding: .5rem; border-radius: 4px; background: white; box-shadow: 0 1px 5px rgb(29 39 64 / .3) }
}

@media print {
  .printed { max-width: none; margin-inline: auto; break-inside: avoid; print-color-adjust: exact }
  .red-face { break-before: page }
}
