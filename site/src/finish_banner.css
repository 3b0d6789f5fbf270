.banner {
  display: flex;
  flex-wrap: wrap;
  align-items: center;
  justify-content: center;
  gap: 1.5rem 2rem;
  padding: clamp(1.25rem, 3vw, 2rem) clamp(1.25rem, 4vw, 2.5rem);
  border: 1px solid #ffffff1a;
  border-radius: 1rem;
  background: var(--asphalt);
  color: white;
  print-color-adjust: exact;
}
.words { display: grid; flex: 1 1 20rem; justify-items: start; gap: 0.5rem }

p { margin: 0 }
h1 { color: var(--marking); font-size: 0.875rem; letter-spacing: 0.08em; text-transform: uppercase }
.finish { font-size: clamp(1.75rem, 4.5vw, 2.75rem); font-weight: 700; letter-spacing: -0.02em; line-height: 1.1 }
.detail { color: #c3ccd9; font-size: 1.0625rem }
.hope { margin-top: 0.5rem; padding: 0.5rem 0.75rem; border: 1px dashed var(--marking); border-radius: 0.5rem }

.own-classes { display: flex; flex-wrap: wrap; gap: 0.375rem; margin: 0; padding: 0; list-style: none }
.own-classes:empty { display: none }
.own-classes li { margin: 0; padding: 0.25rem 0.625rem; border-radius: 0.5rem; background: #ffffff1f; overflow-wrap: anywhere }

.legend { display: flex; flex-wrap: wrap; gap: 0.25rem 1rem; margin: 1rem 0 0; padding: 0; color: #c3ccd9; font-size: 0.8125rem }
.legend li { display: flex; align-items: center; gap: 0.375rem; margin: 0 }
.legend li::before { content: ""; width: 0.75rem; height: 0.75rem; border: 1.5px solid #aab6c8; border-radius: 50% }
.legend .completed::before { border: 0; background: #4cd492 }
.legend .waiting::before { border: 0; background: var(--marking) }
