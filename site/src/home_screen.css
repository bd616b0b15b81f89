.home {
  display: grid;
  grid-template-columns: repeat(auto-fit, minmax(min(22rem, 100%), 1fr));
  gap: 2rem 3rem;
  align-items: start;
}
.verdict { margin-top: 0.2rem; font-size: 0.9rem; overflow-wrap: anywhere }
