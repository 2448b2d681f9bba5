.stars { color: color-mix(in oklab, currentColor, transparent 45%); white-space: nowrap }
.earned { color: var(--star, var(--gold)) }
