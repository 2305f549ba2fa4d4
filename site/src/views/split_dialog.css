.split-dialog { width: min(46rem, 100vw - 2rem); max-width: none }
.names { display: grid; grid-template-columns: 1fr 1fr; gap: 1rem }
.names input { min-width: 0; width: 100% }
.unsorted strong { flex: 1 1 16rem }
.unsorted button { height: auto; min-height: 2rem; white-space: normal; overflow-wrap: anywhere }
ul { max-height: min(45vh, max(16rem, 100dvh - 32rem)); margin: 0; padding: 0; overflow-y: auto; list-style: none }

li {
  display: flex;
  flex-wrap: wrap;
  gap: 0.5rem 1rem;
  align-items: center;
  margin: 0;
  padding-block: 0.6rem;
  border-top: 1px solid var(--border);
}

li p { flex: 1 1 16rem; font-size: 1.05rem }
