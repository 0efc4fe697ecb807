.keypad {
  width: min(100%, 20rem);
  margin-inline: auto;
  padding: 1.25rem 1.25rem 1.5rem;
  border: 6px solid var(--cover);
  border-radius: 1.5rem 1.5rem 2.75rem 2.75rem;
  background: var(--case);
  color: #e8edf9;
  color-scheme: dark;
  box-shadow: 0 14px 30px -14px #0b1430aa;
}

label { color: inherit }

.keys { display: grid; grid-template-columns: repeat(3, 1fr); gap: 0.625rem }

.keys button {
  height: 3rem;
  border: 0;
  background: #eef1f8;
  color: #16203a;
  box-shadow: 0 3px 0 #0007;
  font-size: 1.25rem;
  font-weight: 600;
  touch-action: manipulation;
}

.keys button:active { translate: 0 2px; box-shadow: 0 1px 0 #0007 }
.keys .send { background: var(--cover); color: var(--on-cover); font-size: 1rem }
.none { width: 100%; border: 1px solid #66759f; background: none; color: inherit }
