h2 { font-size: 1.4rem; }

/* A class of 30 scrolls here, so the field for the next stays in sight. */
ul { max-height: max(100dvh - 340px, 130px); margin: 0 -8px 16px; padding: 4px; overflow-y: auto; outline: none; }
li { display: flex; flex-wrap: wrap; align-items: center; margin: 0; }

.choice { flex: 1 1 0; justify-content: start; min-width: 0; height: auto; min-height: 42px; padding: 4px 6px; }
.choice[aria-current="true"] { font-weight: 700; }
bdi { min-width: 0; text-align: start; white-space: pre-wrap; overflow-wrap: anywhere; }
small { flex: none; color: var(--muted-foreground); font-weight: 400; }

form { display: flex; flex-direction: row; gap: 8px; width: 100%; }
li form { padding-block: 4px; }
form > :first-child { flex: 1 1 0; min-width: 0; }
form > button { align-self: end; }
.refusal { width: 100%; margin-block: 4px; font-size: 0.9rem; }

footer { display: flex; align-items: center; justify-content: space-between; }
