.topics {
  display: grid;
  grid-template-columns: repeat(auto-fill, minmax(min(100%, 24rem), 1fr));
  align-items: start;
  gap: 1.25rem;
}

header { display: flex; flex-wrap: nowrap; align-items: baseline; justify-content: space-between; gap: 1rem }
header button { flex: none }
h2 { margin: 0 }
ol { display: grid; gap: 0.375rem; margin: 1rem 0 0; padding: 0 }

li {
  position: relative;
  isolation: isolate;
  display: flex;
  align-items: center;
  justify-content: space-between;
  gap: 1rem;
  margin: 0;
  padding: 0.5rem 0.75rem;
}

.bar {
  position: absolute;
  inset: 0 auto 0 0;
  z-index: -1;
  border-radius: 0.5rem;
  background: color-mix(in srgb, var(--primary) 14%, transparent);
}
