.marks { display: inline-flex; flex-wrap: wrap; gap: 0.15em; vertical-align: middle }

.mark {
  display: grid;
  place-items: center;
  width: 1.4em;
  height: 1.4em;
  border-radius: 50%;
  background: var(--side);
  color: var(--on-side);
}

.mark :global(svg) { width: 0.95em; height: 0.95em; stroke-width: 3 }
