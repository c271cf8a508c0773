.easel { margin: 0; }

.mount {
  position: relative;
  padding: 3%;
  box-shadow: 0 1px 2px #0003, 0 12px 30px -12px #0006;
}

.block { border-radius: 0.4rem; background: #5b4636; }

figcaption {
  display: flex;
  flex-wrap: wrap;
  align-items: center;
  justify-content: space-between;
  gap: 0.3rem 0.8rem;
  min-height: 3.3rem;
  margin: 0;
  padding-block: 0.4rem;
  color: var(--foreground);
  font-size: 0.82rem;
  line-height: 1.25;
}

figcaption p { flex: 1 1 10rem; margin: 0; }
