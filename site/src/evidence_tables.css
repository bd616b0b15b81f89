.heat {
  display: inline-block;
  min-width: 4rem;
  padding: 0.25rem 0.6rem;
  border-radius: 0.35rem;
  background: color-mix(in srgb, var(--passing) var(--heat), transparent);
  print-color-adjust: exact;
}
