.welcome { display: grid; align-content: center; gap: 2rem 5rem; max-width: 64rem; min-height: 100dvh; margin-inline: auto; padding: 1.5rem }
.pitch { display: grid; align-content: end; gap: .75rem }
.pitch > * { margin: 0 }
.pitch h1 { font-size: clamp(2rem, 5vw, 3rem); line-height: 1.1 }
.pitch p { font-size: 1.1rem }
.name { display: flex; align-items: center; gap: .5rem; color: var(--primary-text); font-weight: 600 }

@media (min-width: 56rem) {
  .welcome { grid-template-columns: 1fr 24rem }
  .door { grid-area: 1 / 2 / 3; align-self: center }
}
