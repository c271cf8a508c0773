.easel { margin: 0; }

.mount {
  position: relative;
  padding: 3%;
  box-shadow: 0 1px 2px #0003, 0 12px 30px -12px #0006;
}
