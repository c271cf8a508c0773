.kept { width: 32rem; }
header { display: flex; align-items: center; justify-content: space-between; }
h2 { margin: 0; }
ul { margin: 0; padding: 0; outline: none; list-style: none; }

.kept-print {
  display: flex;
  align-items: center;
  gap: 0.25rem 1rem;
  margin: 0;
  padding-block: 0.5rem;
  border-top: 1px solid var(--border);
}

.words { display: grid; flex: 1; }
