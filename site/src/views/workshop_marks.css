.mark {
  padding: 0.1em 0.35em;
  border: 1px solid;
  border-radius: 0.3em;
  background: var(--rubber);
  color: #ffd76e;
  font-size: var(--badge-size, 0.8rem);
  font-weight: 700;
}

.mark span { display: var(--mark-depth, block); font-weight: 400 }
.mark[data-part=now] { border-color: #ff8a80; background: #b3261e; color: #fff }
