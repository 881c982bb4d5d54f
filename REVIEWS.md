# Reviews

## 2027-01-09, of b8576c3

Three bugs, all seen in the release build in Chromium. None gives a wrong price or loses a saved menu.

### What was tried

- 450 small random dishes with dashes, repeats and clauses, against a separate model that tries every order.
  The starting price, the dead and short options, and 21,000 ticks and pluses with their amounts and reasons
  all agreed.
- 600 random pizzerias, boxes and bowls of a real size, which were all settled. Then over 100 written by hand,
  up to 20 groups, 200 options and 4,000 portions. None took over 2 s to open. Bug 1 came from these.
- Odd prices, dashes and names, 26 damaged or odd files, export and import, double clicks and double taps,
  Ctrl+Z in fields and dialogs, dragging, two tabs, full storage, a saved menu that's cut short, removing a dish
  and getting it back, and a window as narrow as a phone. A real phone wasn't tried.

### Bugs, worst first

**1. An ordinary dish with one clause is "too tangled to check", and can get no starting price and no form.**
Whatever isn't given here is left as it is for a new group or option.

*A box.* Esfihas takes exactly 20 of 30 options, which cost R$ 4,00, R$ 4,25 and so on up to R$ 11,25. Drink
takes 0 to 1 of 30 options at R$ 5,00. The one clause is that the first esfiha only comes with one of the drinks.

- Right: it starts at R$ 132,50, for the 20 cheapest and a drink. README.md says that "a box of 20 from 30
  flavours is ordinary, and isn't too tangled to check".
- Seen: the starting price is "None", the findings say "Too tangled to check in full", and the form doesn't open.
- With only 15 drinks, the price is right and there's no warning. But tick the first 15 esfihas, and the last
  eight are disabled as "Too tangled to check", though each can be ordered.

*A pizza.* Flavours takes 1 to 2 at the dearest, from 5 sweet ones at R$ 30,00 and then 25 savoury ones at
R$ 40,00. Crust takes exactly 1, at R$ 8,00 or R$ 9,00. Toppings takes 4 to 8 of 20, which cost R$ 2,00, R$ 2,25
and so on up to R$ 6,75. The one clause is that both crusts only come with a savoury flavour.

- Right: it starts at R$ 57,50, which is 40,00 + 8,00 + 9,50. Finding that price is what SPEC.md asks for.
- Seen: "None", the same warning, and no form. If the crust is optional, there's a price, but both crusts are
  disabled as too tangled. If Toppings' minimum is 3 instead, 14 options are.

Neither is a puzzle. Set Up to to 2 for the dearest esfiha or the dearest topping, which only allows more
orders, and the page gives R$ 132,50 or R$ 57,50 at once, with nothing tangled.

**2. A trial order is emptied without a word if the dish can't be ordered for a moment.**
On the sample pizza, tick Grande, Camarão and Bacon. Add a group called Dough, set its minimum to 1, and then add
its first option, Thin.

- Right: the three picks are still there, with 1 from Dough to choose. README.md says that a spoilt order
  "keeps what it can from the top down, and names the options still on the menu that it lost".
- Seen: the form closes, and opens again with nothing ticked. Nothing is named as lost, at either point.
- The same happens if an option that the dish can't do without is marked sold out, and then on sale again.
  Pressing Undo in place of that second click does bring the order back.

**3. A name that ends in a no-break space gets past the rule against twins.**
On the sample pizza, add an option to Size by pasting "Broto" followed by U+00A0, as text from a site or a
spreadsheet may be. Renaming Média to that does the same.

- Right: "Size already has Broto.", as with a plain space. README.md says that "spaces at the ends don't count",
  and price fields already take this character as a space.
- Seen: it's accepted and saved, and the form offers two Brotos.
- A second "Camarão" is accepted too, if its ã is pasted as an a and a combining tilde.

### For the owner to decide

- **Should a preview warn when an option that's already short would get shorter?** This is README.md's open
  question. Set Bacon's Up to to 6, of which an order can have 5, and write "Bacon limits Toppings to at most 1".
  The preview gives only its two all-clears. Once it's saved, no order can have more than 1.
- **Should Ctrl+Z undo a change while the focus is still in its field?** Type 20,00 as Margherita's price, and press
  Enter and then Ctrl+Z. The field reads 29,90 again, but the dish still starts at R$ 20,00 until the field is
  left, and a reload before that keeps 20,00. After "-" and Enter in a cell, Ctrl+Z does nothing.
- **Should removing the group that prices vary by give a notice?** Removing Size clears all of Flavours' prices by
  size and dashes, and says nothing. Letting them vary by nothing does say so. Undo is the only way back.
