.symbol {
  display: inline-grid;
  place-items: center;
  flex: none;
  width: var(--symbol-size, 2rem);
  aspect-ratio: 1;
  border-radius: 50%;
  color: #2b1d14;
}

.symbol :global(svg) { width: 64%; height: 64% }

.nose { background: #f6a996 }
.ear { background: #f3cf6b }
.cough { background: #b5dfa0 }
.glasses { background: #9cd3ee }
.hat { background: #d3b4f0 }
.watch { background: #d9d5cc }
.tie { background: #f5b5d8 }
.yawn { background: #8fdccb }
