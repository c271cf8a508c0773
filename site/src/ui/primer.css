.primer {
  display: grid;
  grid-column: 1 / -1;
  grid-template-columns: repeat(auto-fit, minmax(15rem, 1fr));
  gap: 1.25rem 2.5rem;
  padding-block: 1.5rem;
  border-top: 1px solid #8884;
}

.primer h2 { margin: 0 0 0.4rem; font-size: 1.25rem; }
.primer p { margin: 0; }

.next { grid-template-columns: 1fr auto; align-items: center; padding-block: 0.4rem; }
