.kept { width: 32rem; }
header { display: flex; align-items: center; justify-content: space-between; }
h2 { margin: 0; }
ul { margin: 0; padding: 0; outline: none; list-style: none; }

.kept-print {
  display: flex;
  align-items: center;
  gap: 1rem;
  margin: 0;
  padding-block: 0.5rem;
  border-top: 1px solid var(--border);
}

/* The rows are equally high, whatever shapes their pictures are. */
.slot { --tallest: 5.625rem; display: grid; flex: none; place-items: center; width: 7.5rem; height: var(--tallest); }
.thumbnail { width: min(100%, var(--tallest) * var(--shape)); aspect-ratio: var(--shape); box-shadow: 0 1px 3px #0004; }
.words { display: grid; }
.about { display: flex; flex: 1; flex-wrap: wrap; align-items: center; justify-content: space-between; gap: 0.25rem 1rem; }
