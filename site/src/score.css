.score {
  display: inline-block;
  padding: 0 0.3rem;
  border: 1px solid var(--tone);
  border-radius: 1rem;
  background: var(--card);
  color: var(--tone);
  font-size: 0.68rem;
  font-weight: 600;
  line-height: 1.25;
}
.standing-firm { background: var(--tone); color: var(--card); }
