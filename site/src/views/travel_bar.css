.travel-bar {
  display: flex;
  flex-wrap: wrap;
  justify-self: center;
  gap: 0.3rem 1.2rem;
  width: min(100%, 40rem);
  padding: 0.35rem 0.85rem;
  border: 1px solid var(--border);
  border-radius: 0.9rem;
  background: var(--card);
}

.cluster { display: flex; flex: 1 1 auto; align-items: center; justify-content: space-between; gap: 1rem }
.timing { display: grid; flex: 100 1 13rem; grid-template-columns: minmax(0, 1fr) auto }
label { font-size: 0.82rem }
.for-end { color: var(--end) }
