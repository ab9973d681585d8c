section { position: relative; display: grid; grid-template-columns: minmax(0, 1fr); gap: 0.35rem; align-content: start; outline: none; }
section.card { padding: 0.8rem 1rem 1rem; border-top: 4px solid var(--side); }

header { display: flex; min-height: 1.9rem; align-items: center; justify-content: space-between; }
h2 { margin: 0; color: var(--side); font-size: 1.2rem; }

.notation {
  margin-bottom: 0.3rem;
  background: color-mix(in srgb, var(--side) 8%, var(--card));
  font-family: var(--font-notation);
  font-size: 1.15rem;
  font-weight: 600;
}

/* This lies over the card's heading, so that no control moves when it comes or goes. */
.problem {
  position: absolute;
  grid-row: 1 / 2;
  inset: auto 0.5rem 0;
  display: flex;
  align-items: center;
  justify-content: space-between;
  gap: 0.3rem;
  margin: 0;
  padding: 0.3rem 0.5rem;
  border: 1px solid var(--destructive);
  border-radius: var(--radius);
  background: color-mix(in srgb, var(--destructive) 10%, var(--card));
  font-size: 0.8rem;
  line-height: 1.25;
  overflow-wrap: anywhere;
}

/* A press anywhere on the notice is a press of its button. */
.problem button { display: flex; flex: none; width: auto; min-height: 0; }
.problem button::after { content: ""; position: absolute; inset: 0; }

section:has(.problem) header { visibility: hidden; }
