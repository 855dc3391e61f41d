.frames {
  display: grid;
  grid-template-columns: repeat(11, minmax(0, 38px)) auto;
  gap: 3px;
}

.frames button {
  display: grid;
  grid-template-columns: 1fr auto;
  grid-template-rows: auto auto 1.15em;
  gap: 0;
  width: 100%;
  padding: 2px;
  border-radius: 5px;
  background: #cdbfa8;
  color: var(--ink);
  font-size: 0.78rem;
  line-height: 1.15;
}

.frames button:hover {
  background: var(--cream);
}

.frames button[aria-current="true"] {
  background: var(--brass);
  box-shadow: 0 0 0 1.5px var(--cream), 0 0 14px rgb(var(--brass-rgb) / 0.7);
}

small {
  padding-left: 2px;
  color: inherit;
  font-size: inherit;
  font-weight: 600;
  text-align: left;
}

b {
  padding-right: 2px;
  color: var(--velvet);
  font-weight: 900;
}

.face {
  display: grid;
  grid-column: 1 / -1;
  place-items: center;
  width: 100%;
  height: auto;
  aspect-ratio: 1;
  border-radius: 3px;
  background: #140c1c;
  color: var(--mint);
  shape-rendering: crispEdges;
}

span.face {
  shape-rendering: auto;
}

.curtained {
  --fold: #6c0d20;

  background: repeating-linear-gradient(90deg, var(--fold) 0, var(--velvet) 12.5%, var(--fold) 25%);
}

.points {
  grid-column: 1 / -1;
  font-weight: 700;
  text-align: center;
}

.total {
  display: flex;
  flex-direction: column;
  justify-content: center;
  min-width: 52px;
  margin: 0;
  color: var(--tan);
  font-size: 0.72rem;
  letter-spacing: 0.08em;
  line-height: 1.15;
  text-align: center;
  text-transform: uppercase;
}

.total strong {
  color: var(--brass);
  font-size: 1.3rem;
  letter-spacing: 0;
}

/* In every layout but style.css's wide one, the strip has a row of its own. */
@media (width <= 860px) or (height <= 500px) {
  .frames {
    order: 1;
    grid-template-columns: repeat(11, minmax(0, 1fr));
    width: 100%;
    gap: 2px;
  }

  /* Frame 10 and its mark have to fit a box that may be only 25px wide. */
  small,
  b {
    padding: 0;
    font-size: 0.68rem;
  }

  .total {
    flex-direction: row;
    grid-column: 1 / -1;
    align-items: baseline;
    justify-content: end;
    gap: 6px;
  }

  .total strong {
    font-size: 1rem;
  }
}
