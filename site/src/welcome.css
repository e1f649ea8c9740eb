.welcome { display: grid; grid-template-columns: 1.1fr 1fr; align-items: center; min-height: 100dvh }
.pitch { display: grid; align-content: center; align-self: stretch; gap: 1.25rem; padding: clamp(1.5rem, 6vw, 5rem); background: var(--studio); color: #d5deec }
svg { max-width: 28rem; fill: none; stroke: var(--tape); stroke-width: 2; stroke-linejoin: round }
h1 { color: white; font-size: clamp(2rem, 4vw, 3.25rem); line-height: 1.1 }
p { max-width: 28rem; font-size: 1.1rem }
.example { font-family: var(--font-wire); font-size: 1.3rem }
del { color: #93a3bc; background: none }
ins { color: var(--tape); background: none; font-weight: 700; text-decoration: none }

@media (width < 48rem) {
  .welcome { grid-template-columns: 1fr; align-content: start; gap: 1.5rem; padding-bottom: 1.5rem }
}
