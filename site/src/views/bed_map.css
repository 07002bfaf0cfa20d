.bed { margin-bottom: 0.8rem }
.bed p { display: flex; flex-wrap: wrap; align-items: baseline; gap: 0 0.6rem; margin-bottom: 0.15rem; overflow-wrap: anywhere }
small { color: var(--faded-ink); font-style: italic }

.soil {
  position: relative;
  height: 45px;
  border-radius: 4px;
  background: repeating-linear-gradient(#8a7053 0 13px, #7b6247 13px 15px);
}

.tunnel { outline: 4px double #8fb0bd }
.taken { background: repeating-linear-gradient(135deg, #8a7053 0 5px, #a9ab7c 5px 10px) }

.planting {
  position: absolute;
  inset-block: 0;
  z-index: 1;
  display: grid;
  place-items: center;
  container-type: inline-size;
  border-radius: 4px;
  background: radial-gradient(circle, var(--plant, currentColor) 5px, transparent 5.6px) 0 0 / 15px 15px round, #5f7d4d;
  box-shadow: inset 0 0 0 1px var(--paper-light);
}

.planting span {
  max-width: 92cqw;
  padding: 0 0.3rem;
  overflow: hidden;
  background: var(--paper-light);
  color: var(--ink);
  font-size: 0.75rem;
  text-overflow: ellipsis;
  white-space: nowrap;
}

.in-leaf { --plant: #93b07a }
.absent { z-index: 0; background: none; box-shadow: inset 0 0 0 1px #fff4 }
.absent span { display: none }

@container (max-width: 2.5rem) { .planting span { display: none } }
