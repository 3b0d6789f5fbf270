.welcome { display: grid; grid-template-columns: repeat(auto-fit, minmax(min(24rem, 100%), 1fr)); min-height: 100dvh }
main { display: grid; place-items: center; padding: 1.5rem }

/* A road, with a dashed line down its edge. */
.pitch {
  display: grid;
  align-content: center;
  gap: 1.25rem;
  padding: clamp(1.5rem, 6vw, 5rem);
  background:
    repeating-linear-gradient(var(--marking) 0 2.5rem, transparent 0 4.5rem) right 0.75rem top / 0.375rem no-repeat,
    var(--asphalt);
  color: white;
}
.pitch :global(svg) { width: 2.5rem; height: 2.5rem; color: var(--marking) }
.headline { margin: 0; font-size: clamp(1.75rem, 4vw, 3.25rem); font-weight: 700; letter-spacing: -0.02em; line-height: 1.1 }
ol { display: grid; gap: 0.375rem; margin: 0; color: #c3ccd9; font-size: 1.0625rem }
li::marker { color: var(--marking); font-weight: 700 }
