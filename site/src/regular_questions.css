.regular {
  display: inline-flex;
  align-items: center;
  border-radius: var(--radius);
  background: color-mix(in srgb, #ffc53d 28%, transparent);
}

.regular button:first-child { flex-shrink: 1; white-space: normal; text-align: start }
