.new-messages { display: grid; gap: 0.75rem; outline: none }

/* It stays on the page while it's empty, so that a screen reader hears the first message arrive. */
.new-messages:not(:has(article)) { position: absolute }

article {
  display: flex;
  flex-wrap: wrap;
  align-items: center;
  justify-content: space-between;
  gap: 0.75rem 1.5rem;
  border: 2px solid #ffc53d;
  background: color-mix(in srgb, #ffc53d 22%, var(--background));
}

article > div, article p { margin: 0 }
article button:not(.primary) { background: var(--background) }
.phrase { font-size: 1.6rem; font-weight: 700; line-height: 1.2 }
