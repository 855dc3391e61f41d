.sheet {
  --box-paper: #fffcf3;
  --box-edge: #5a4038;
  --faded-ink: #6f5a50;
  --met: #9db08c;
  --broken: #c9142f;

  flex: 1;
  min-height: 110px;
  margin: 0;
  padding: 4px 14px 14px;
  overflow-y: auto;
  border-radius: 10px;
  background: #f7eedb;
  color: var(--ink);
  color-scheme: light;
  scrollbar-width: thin;
}

.rack header {
  display: flex;
  align-items: center;
  justify-content: space-between;
  margin: 6px 0;
  border-bottom: 3px double #b3404f;
}

.rack h3 {
  margin: 0;
  color: var(--velvet);
  font-family: var(--font-heading);
  font-size: 1.05rem;
  line-height: 1.7;
}

.rack header button {
  padding: 2px 8px;
  border-radius: 6px;
  color: var(--velvet);
  font-size: 0.82rem;
}

.rack header button[aria-pressed="true"] {
  background: var(--velvet);
  color: var(--cream);
}

.rack p {
  color: var(--faded-ink);
}

ol {
  display: grid;
  grid-template-columns: repeat(auto-fill, minmax(58px, 1fr));
  gap: 6px;
  margin: 0;
  padding: 0;
  list-style: none;
}

li {
  margin: 0;
}

.count-box {
  display: grid;
  grid-template-columns: 1fr auto;
  gap: 0;
  align-items: center;
  width: 100%;
  padding: 0;
  overflow: hidden;
  border: 1.5px solid var(--box-edge);
  border-radius: 5px;
  background: var(--box-paper);
  color: var(--ink);
}

.count-box small {
  padding-left: 4px;
  color: var(--faded-ink);
  font-size: 0.62rem;
  line-height: 1;
  text-align: left;
}

.count-box b {
  width: 24px;
  border: solid var(--box-edge);
  border-width: 0 0 1.5px 1.5px;
  background: var(--tint);
  font-size: 1.05rem;
  line-height: 1.25;
  text-align: center;
}

.count-box svg {
  grid-column: 1 / -1;
  width: 100%;
  height: auto;
  padding: 3px;
}

.along-row { --tint: #ffd166 }
.along-column { --tint: #7fd6ff }
.along-falling { --tint: var(--mint) }
.along-rising { --tint: #dcb0ff }

.seams { fill: none; stroke: #ddd0b8; stroke-width: 0.07 }
.way { fill: none; stroke: #8d7568; stroke-width: 0.09 }
.is-blank { fill: var(--tint); stroke: var(--ink); stroke-width: 0.11 }
.is-pin { fill: var(--ink); stroke: var(--ink); stroke-width: 0.11 }
.is-gap { fill: var(--box-paper); stroke: #a8968a; stroke-width: 0.09 }

.count-box.free {
  border-style: dashed;
}

.count-box.met {
  border-color: var(--met);
  background: #e4ecd2;
}

.count-box.met b {
  border-color: var(--met);
  background: none;
}

.count-box.met small::after {
  content: " ✓";
  color: #2d6b2a;
}

.count-box.broken {
  border-color: var(--broken);
  background: #ffdcdc;
}

.count-box.broken b {
  border-color: var(--broken);
  background: var(--broken);
  color: white;
}

.count-box.broken small::after {
  content: " ✗";
  color: var(--broken);
}

.count-box:is(.touched, :hover) {
  box-shadow: 0 0 0 2px #d99a1c;
}

.count-box[aria-pressed="true"] {
  box-shadow: 0 0 0 2.5px var(--velvet);
}
