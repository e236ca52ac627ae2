main { --scene-height: 36vh }

.passage {
  display: grid;
  grid-template-columns: repeat(auto-fit, minmax(min(22rem, 100%), 1fr));
  align-items: start;
  gap: 1.5rem 3rem;
  max-width: 68rem;
  margin: 0 auto;
  padding: 0.25rem 1.25rem 2.5rem;
}

article { display: grid; gap: 0.7rem }
h1 { font-size: clamp(1.7rem, 4vw, 2.2rem); line-height: 1.1 }
.story { font-size: 1.15rem }
.remark { font-style: italic }
.costs { display: flex; gap: 2.25rem; padding: 0.5rem 0; border-block: 1px solid var(--rule) }
dd { font-size: 1.25rem }
button { justify-self: start; height: 2.75rem; padding-inline: 1.75rem; font-size: 1.1rem }
