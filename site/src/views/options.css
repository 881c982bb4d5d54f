.options { position: relative; margin-inline: -0.5rem; padding-inline: 0.25rem; overflow-x: auto; }
.options > :global(*) { min-width: min-content; }
.options :global(ul) { gap: 0; margin: 0; }
.options :global(li) { margin: 0; padding: 0.15rem 0; border: 0; border-top: 1px solid var(--border); border-radius: 0; background: var(--sheet); box-shadow: none; gap: 0; }

.headings, .option { display: flex; flex: 1; align-items: center; gap: 0.4rem; }
.headings { padding: 0 0 0.3rem 1.75rem; font-size: 0.75rem; font-weight: 600; color: var(--muted-foreground); }
.headings .name { padding-inline-start: 0.6rem; }
.headings .price { padding-inline-end: 0.6rem; overflow: hidden; text-overflow: ellipsis; white-space: nowrap; }

.name { display: flex; flex: 1 0 8.5rem; align-items: center; gap: 0.4rem; width: 8.5rem; }
.price { flex: none; width: 5.5rem; text-align: end; }
.up-to { flex: none; width: 3rem; text-align: center; }
.sale { display: flex; flex: none; justify-content: center; width: 3.5rem; }
.fields { display: contents; }
.caption { display: none; }
.remove { flex: none; width: 2rem; }
.sold-out :global(.name-field) { color: var(--muted-foreground); text-decoration: line-through; }

.new-option { display: flex; flex-flow: row wrap; gap: 0.4rem; max-width: none; margin-top: 0.6rem; }
.new-option > :global(:first-child) { flex: 1 1 6rem; width: 6rem; }
.new-option p { flex-basis: 100%; font-size: 0.875rem; }

.option :global(.price-field), .option :global(.count-field) { border-color: transparent; background: var(--paper); box-shadow: none; }
.option :global(:is(.price-field, .count-field):is(:hover, :focus)) { border-color: var(--input); }
.option :global(.price-field:placeholder-shown) { background: none; font-style: italic; }

/* A narrow window, or a phone on its side. The fields go below the name, on as many lines as they need. */
@media (max-width: 50rem), (max-width: 66rem) and (pointer: coarse) {
  .options > :global(*) { min-width: 0; }
  .headings { display: none; }
  .option { display: grid; grid-template-columns: minmax(0, 1fr) auto; gap: 0 0.4rem; min-width: 0; padding-bottom: 0.35rem; }
  .name { width: auto; }
  .remove { grid-area: 1 / 2; }
  .fields { display: flex; flex-wrap: wrap; grid-column: 1 / -1; gap: 0.35rem 0.5rem; padding-inline-start: 0.6rem; }
  .caption { display: block; overflow: hidden; font-size: 0.7rem; font-weight: 600; color: var(--muted-foreground); text-overflow: ellipsis; white-space: nowrap; }
  .price .caption { padding-inline-end: 0.6rem; }
  .sale { flex-direction: column; align-items: center; justify-content: start; }
  .sale input { margin-block: auto; }
}
