.trial {
  display: flex;
  flex-direction: column;
  background: var(--sheet);
  border: 1px solid var(--border);
  border-radius: 20px;
  box-shadow: 0 12px 32px -16px rgb(60 30 0 / 0.35);
  overflow: clip;
  overflow-wrap: anywhere;
}

header { display: flex; align-items: center; justify-content: space-between; gap: 1rem; padding: 0.75rem 1.25rem; background: var(--crust); scroll-margin-top: 0.75rem; }
h2 { font: 600 0.75rem var(--font-sans); letter-spacing: 0.1em; text-transform: uppercase; color: var(--primary-text); }
.dish-name { margin-block: 0.2rem; font: 700 1.35rem/1.2 var(--font-heading); }

.advertised { margin-bottom: 0.35rem; font-weight: 600; color: var(--good); }

.questions { position: relative; overflow-y: auto; }
.hint { padding: 0.45rem 1.25rem; font-size: 0.8rem; color: var(--muted-foreground); }
.closed { padding: 2.5rem 1.5rem; text-align: center; color: var(--muted-foreground); }

fieldset { display: block; margin: 0; padding: 0 0 0.4rem; border: 0; min-width: 0; }
legend { display: flex; align-items: center; justify-content: space-between; gap: 1rem; width: 100%; margin: 0 0 0.25rem; padding: 0.5rem 1.25rem; background: var(--paper); }
legend small { display: block; font-weight: 400; color: var(--muted-foreground); }
.badge { flex: none; }

.choice { display: flex; align-items: center; gap: 0.65rem; margin: 0; padding: 0.4rem 1.25rem; font-weight: 400; }
label.choice { cursor: pointer; }
label.choice:hover { background: var(--paper); }
.picked { font-weight: 600; }
.barred, label.barred, label.barred:hover { background: none; color: var(--muted-foreground); cursor: not-allowed; }
.barred .name { text-decoration: line-through; text-decoration-color: var(--border); }
.choice small { margin-inline-start: auto; max-width: 55%; font-weight: 400; color: var(--muted-foreground); text-align: end; font-variant-numeric: tabular-nums; }
.choice:has(input:disabled, button:last-child:disabled) small { font-style: italic; }
.choice input { flex: none; margin: 0; }
.single input { border-radius: 50%; }

/* A row has room for a note of two lines, so that a press doesn't move the buttons from under the next. */
.choice:has(.stepper) { min-height: 2.9rem; padding-block: 0.15rem; }
.choice:has(.stepper) small { max-width: 42%; }
.stepper { display: flex; flex: none; align-items: center; }
.stepper button { font-size: 1.1rem; touch-action: manipulation; }
.stepper output { width: 1.9rem; text-align: center; font-variant-numeric: tabular-nums; }

footer { position: sticky; bottom: 0; display: flex; flex-direction: column; min-height: 0; gap: 0.4rem; padding: 0.75rem 1.25rem 1rem; background: var(--sheet); border-top: 1px solid var(--border); }
.sum { display: flex; align-items: baseline; justify-content: space-between; }
.sum strong { font: 700 1.6rem var(--font-heading); }
.buttons { display: flex; gap: 0.5rem; margin-top: 0.25rem; }
.buttons button { flex: 1; }

/* A message may name any number of options, so it scrolls. The half line shows that there's more. */
.message { min-height: 1lh; max-height: min(3.5lh, 11dvh); overflow-y: auto; font-size: 0.85rem; color: var(--muted-foreground); }
.dropped { color: var(--bad); }

@media (min-width: 66.01rem) {
  .trial { position: sticky; top: 1rem; max-height: calc(100dvh - 6rem); }

  /* In a low window the list gives way first, down to three options, and then the messages do. */
  .questions { flex-shrink: 1000000; min-height: min(10rem, 100dvh - 26rem); }
}
