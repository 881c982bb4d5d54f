# Reviews

Each is of the page as it was then. What's still open is under "Known limits" in README.md.

## 2027-01-09, of b8576c3

Three bugs, all seen in the release build in Chromium. None gives a wrong price or loses a saved menu.

### What was tried

- 450 small random dishes with dashes, repeats and clauses, against a separate model that tries every order.
  The starting price, the dead and short options, and 21,000 ticks and pluses with their amounts and reasons
  all agreed.
- 600 random pizzerias, boxes and bowls of a real size, which were all settled. Then over 100 written by hand,
  up to 20 groups, 200 options and 4,000 portions. None took over 2 s to open. Bug 1 came from these.
- Odd prices, dashes and names, 26 damaged or odd files, export and import, double clicks and double taps,
  Ctrl+Z in fields and dialogs, dragging, two tabs, full storage, a saved menu that's cut short, removing a dish
  and getting it back, and a window as narrow as a phone. A real phone wasn't tried.

### Bugs, worst first

**1. An ordinary dish with one clause is "too tangled to check", and can get no starting price and no form.**
Whatever isn't given here is left as it is for a new group or option.

*A box.* Esfihas takes exactly 20 of 30 options, which cost R$ 4,00, R$ 4,25 and so on up to R$ 11,25. Drink
takes 0 to 1 of 30 options at R$ 5,00. The one clause is that the first esfiha only comes with one of the drinks.

- Right: it starts at R$ 132,50, for the 20 cheapest and a drink. README.md says that "a box of 20 from 30
  flavours is ordinary, and isn't too tangled to check".
- Seen: the starting price is "None", the findings say "Too tangled to check in full", and the form doesn't open.
- With only 15 drinks, the price is right and there's no warning. But tick the first 15 esfihas, and the last
  eight are disabled as "Too tangled to check", though each can be ordered.

*A pizza.* Flavours takes 1 to 2 at the dearest, from 5 sweet ones at R$ 30,00 and then 25 savoury ones at
R$ 40,00. Crust takes exactly 1, at R$ 8,00 or R$ 9,00. Toppings takes 4 to 8 of 20, which cost R$ 2,00, R$ 2,25
and so on up to R$ 6,75. The one clause is that both crusts only come with a savoury flavour.

- Right: it starts at R$ 57,50, which is 40,00 + 8,00 + 9,50. Finding that price is what SPEC.md asks for.
- Seen: "None", the same warning, and no form. If the crust is optional, there's a price, but both crusts are
  disabled as too tangled. If Toppings' minimum is 3 instead, 14 options are.

Neither is a puzzle. Set Up to to 2 for the dearest esfiha or the dearest topping, which only allows more
orders, and the page gives R$ 132,50 or R$ 57,50 at once, with nothing tangled.

**2. A trial order is emptied without a word if the dish can't be ordered for a moment.**
On the sample pizza, tick Grande, Camarão and Bacon. Add a group called Dough, set its minimum to 1, and then add
its first option, Thin.

- Right: the three picks are still there, with 1 from Dough to choose. README.md says that a spoilt order
  "keeps what it can from the top down, and names the options still on the menu that it lost".
- Seen: the form closes, and opens again with nothing ticked. Nothing is named as lost, at either point.
- The same happens if an option that the dish can't do without is marked sold out, and then on sale again.
  Pressing Undo in place of that second click does bring the order back.

**3. A name that ends in a no-break space gets past the rule against twins.**
On the sample pizza, add an option to Size by pasting "Broto" followed by U+00A0, as text from a site or a
spreadsheet may be. Renaming Média to that does the same.

- Right: "Size already has Broto.", as with a plain space. README.md says that "spaces at the ends don't count",
  and price fields already take this character as a space.
- Seen: it's accepted and saved, and the form offers two Brotos.
- A second "Camarão" is accepted too, if its ã is pasted as an a and a combining tilde.

### For the owner to decide

- **Should a preview warn when an option that's already short would get shorter?** This is README.md's open
  question. Set Bacon's Up to to 6, of which an order can have 5, and write "Bacon limits Toppings to at most 1".
  The preview gives only its two all-clears. Once it's saved, no order can have more than 1.
- **Should Ctrl+Z undo a change while the focus is still in its field?** Type 20,00 as Margherita's price, and press
  Enter and then Ctrl+Z. The field reads 29,90 again, but the dish still starts at R$ 20,00 until the field is
  left, and a reload before that keeps 20,00. After "-" and Enter in a cell, Ctrl+Z does nothing.
- **Should removing the group that prices vary by give a notice?** Removing Size clears all of Flavours' prices by
  size and dashes, and says nothing. Letting them vary by nothing does say so. Undo is the only way back.

## 2027-01-09, a second review, of 6d510aa

The code hasn't changed since the review above, so its bugs still stand. This one looked elsewhere, and found two
more, both seen in the release build in Chromium. Neither gives a wrong price or loses a saved menu.

### What was tried

- 300 small random dishes, against a separate model that tries every order. The 418 lists of rules in the way were
  all true, with no rule to spare. 1,909 rows of Price check, 295 receipts and 300 previews of an edited clause agreed.
- 300 random pizzerias of up to 62 flavours. None was too tangled, or had too many rules in the way to list.
- 2,360 random steps by mouse and keyboard, such as edits, moves, copies, Undo and Redo. After each, the fields and
  the starting price matched a fresh load of what was saved.
- Typing fast across a large grid, clicking or dragging while a field is half typed, the Back button after another
  tab's edit, blocked storage, 40 large dishes, and sorting, searching and scrolling a long Price check.
- Long clauses and long orders in windows from a phone's to 1920 × 950. Bug 1 came from these. A real phone wasn't tried.

### Bugs, worst first

**1. A clause with a long list makes "Still to choose" cover the trial form, so that no option can be seen or clicked.**
Use a window of 1366 × 650, as on a small laptop. On the sample pizza, add 40 flavours at R$ 40,00, called
"Calabresa especial 1" to "Calabresa especial 40". Write the clause that Cheddar crust only comes with one of those 40,
as one would for "only with a savoury flavour". Then tick Cheddar crust before any flavour.

- Right: the options stay within reach, so that a flavour can be picked or the crust unticked. The order can be
  completed, and README.md says that "a ticked option can always be unticked". It counts 60 flavours as ordinary.
- Seen: the footer names all 40, and the list of options shrinks to a height of 0. Scrolling doesn't bring it back.
  Start over and Finish cheaply can still be reached. With 30 flavours, one row of the list is left.
- With 60, the footer hides Start over and Finish cheaply too, so nothing on the form can be clicked. The list is
  then also gone at 1440 × 800, and at 390 × 664 the footer is taller than the screen.
- "The rules changed, so this order lost…" does the same. When a box of 40 different flavours was cut to 4, the
  list was left 9 pixels high.

**2. The clause editor can't find an option if a space follows its name.** This one is small.
On the sample pizza, press Add clause, and type "Onion " under "Each of these options". A phone's keyboard adds that
space after a suggested word.

- Right: Onion is offered, as it is without the space. Price check's search finds it from the same text.
- Seen: "No matches".

### For the owner to decide

- **Should a preview warn that a clause would kill an option that's sold out for now?** Mark Camarão sold out, and
  write "Camarão only comes with Chocolate crust". The preview says "No option would become dead". Put Camarão on sale
  again, and it's dead. README.md does say that a sold-out option isn't called dead.
- **Should a tab stay on its dish when another tab removes an earlier one?** Open the açaí in one tab, and remove the
  pizza in another. The first tab moves to the marmita with no notice, so the next edit there goes to that dish.
- **Should "Still to choose" leave out what can't be chosen?** Mark Média sold out, and tick Muçarela. It still asks
  for "Média or Grande".
- **Should the number of free options outlast a look at another way of charging?** On Toppings' Charge, press the up
  arrow and then the down arrow. It's back at "all but the cheapest", but with 1 free and not 3, and that's saved.
- **Should the price grid keep its names in sight?** With 9 sizes and 30 flavours at 1366 × 650, a cell at the lower
  right is typed with neither its flavour nor its size on the screen.
- **Should a name that's cut short get a notice?** Paste a name of over 60 characters as a new option, and only the
  first 60 are saved.
