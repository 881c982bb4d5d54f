# Menu Option Rule Builder

A page for whoever puts a restaurant's customizable dishes on a delivery service. You build a dish's
choices, prices and clauses. As you do, it finds the options that nobody can order, names the rules
to blame, and works out a starting price that a customer can really pay.

It runs in the browser, with no server. It's written in Stet, whose pages are experimental, and has
only been tried in Chromium.

    stet run --watch    # serves it at http://127.0.0.1:8080
    stet prove          # proves the claims
    stet test           # runs the tests, some of which need Chromium
    stet release        # writes the site to site/dist

## Using it

It opens on a half-and-half pizza that has two traps in it: the cheapest flavour doesn't come in the
cheapest size, and three sensible clauses leave the chocolate crust dead.

- **Choices** has the groups of options. Each has a minimum and a maximum, and charges for each option
  in full, for the dearest, for the average, or for all but the cheapest few. Its prices can vary by
  another group, such as the size.
- **Clauses** say that an option only comes with others, never comes with others, or narrows a
  group's limits. You see what a clause would kill, leave short of its Up to, and do to the starting
  price, before you save it.
- **Price check** lists the cheapest order that has each option.
- **Trial order** is the customer's form. Each option shows what a click would do to the price, or
  why it's disabled. Its hint says that an amount includes whatever else the click calls for, such as a
  larger size. Placing the order shows a receipt, and sends nothing.

The menu is saved in this browser, and can be exported and imported as JSON.

- **Ctrl+Z does what Undo does, and Ctrl+Shift+Z what Redo does,** even in a field of the dish, so long as that
  holds nothing unsaved. A field for a new option or group holds nothing while it's empty. Partway through
  typing, or in a dialog, the keys undo only the typing. At any other time a field shows what's saved.
- **A double click on a button that removes something removes one thing.** Two separate clicks remove two.
- **Removing a dish asks first,** and names the dish. Cancel has the focus, and it or Escape changes
  nothing. If another tab changes the menu meanwhile, the question closes and removes nothing. Undo
  brings a removed dish back. Removing a group, an option or a clause doesn't ask.
- **Neither Add nor a rename may give two options in one group the same name.** No kind of space at the ends
  counts, and nor does the way that an accented letter is encoded. Capitals and accents do count. Letters that
  merely look alike, such as a Latin and a Cyrillic "o", count as different. Two groups may share a name. A saved
  menu or a file that already has such twins opens, and can be edited in every other way.
- **A name that's typed or pasted is saved without the spaces at its ends,** and with its accents composed (NFC).
- **An import refuses a file that has a field that the page doesn't know,** at any depth, and names one
  such field. A field that's left out takes its default, if it has one.
- **A saved menu that can't be read is offered as a download,** exactly as it was stored. The offer stays
  through edits and reloads until it's discarded, which asks first and can't be undone. If there are
  several, each has its own offer.
- **An edit or an import that's refused or cancelled changes nothing,** and adds no step to Undo. Text
  that's still being typed may be lost on a reload.
- **Where several picks would each rule an option out alone, the form names them all,** in its own order,
  as in "Not with Olives, Onion or Corn". Picks that only do so together are joined by "and".
- **A full group says "Limit of 2 reached",** even if some picks would also rule the option out. They're
  named once there's room.
- **The trial order waits while the form is closed,** through any number of edits to that dish. When the form
  reopens, it keeps what it can and names what it lost. Opening another dish still empties it.
- **"Still to choose" and "this order lost…" scroll once they're over three lines or so.** Even together, they
  leave room for three options, the price and the buttons.
- **On a phone, going to the trial order lands on its header,** and every field under Choices can be
  reached without scrolling sideways.

### Ordering an option more than once

- **Up to is the most portions of an option in one order.** It's a whole number from 1 to 20, and anything
  else is refused, typed or imported. It's 1 for a new option, and in a menu that has no `up_to`. A group
  can set it for all its options, as one step of Undo.
- **Limits count portions,** both a group's and a clause's. Otherwise clauses, and prices by size, ask only
  whether there's at least one.
- **Each portion is priced like a separate option.** An average is over all the portions, and is rounded
  down once. The free ones are the cheapest portions.
- **Completing an order may add portions of what's already picked.** The starting price, Price check and
  Finish cheaply all use repeats.
- **The findings report an option that can be ordered, but never as often as Up to says,** with the most
  that any order has and the rules in the way of one more. These are listed apart from the dead options,
  three at first, and leave out what's dead or sold out. If it's too tangled to tell, there's a warning
  and no figure.
- **A clause's preview warns of each option that it would newly leave short of its Up to,** with the most
  that an order could have. That includes a dead option that it would bring back, but not in full. It doesn't
  warn of one that's short already, since the findings list it.
- **An option with Up to above 1 has −, its count and + on the form.** Every press counts, however quick.
  − is enabled whenever there's a portion, and + only if the order can still be completed after it. Where a
  group has room for one, + on another option replaces the old choice.
- **A disabled + says why.** That's "No more than 2" if the option is picked and no order at all has one
  more. Otherwise it's a reason that a disabled tick could have, and is true of that next portion.
- **Several portions read "2 × Bacon"** wherever an order or a pick is named. The receipt lists an option's
  free portions apart from its paid ones, struck out.
- **A trial order that a change of rules spoils keeps as many portions as it can,** from the top down, and
  says how many it lost.
- **A box of 20 from 30 flavours is ordinary,** and isn't too tangled to check.

### A dash for "not in this size"

A *size* here is an option of whichever group the prices vary by.

- **A size's cell holds a price, a dash or nothing,** and keeps it through a reload, and an export and import.
  A price replaces a dash, a dash replaces a price, and an empty cell means the usual price. Each change is one
  step of Undo.
- **One hyphen, en dash or em dash will do,** with or without spaces around it, and shows as "—". Every other
  price field refuses a dash. On a phone these cells bring up the full keyboard, since a number pad may have no dash.
- **No order has an option together with a size in which it has a dash,** even if it has another size too.
  Whichever is picked first, the other is disabled with the usual reasons, as in "Not with Grande".
- **A dash isn't a clause,** and adds or changes none. The findings name an option's dashes as one rule, as in
  "Camarão isn't sold with Média or Grande". The lower price that "the clauses rule out" never comes from a dashed cell.
- **Dashes are saved as the option's `not_sold_with`,** a list of the sizes' ids. An import is refused if that
  lists anything but one of its sizes, a size for which it also has a price, or a size twice.
- **Removing a size removes its dashes.** Changing what a group's prices vary by clears them, with the same
  notice as for prices.
- **An older menu opens with no dashes,** and with the prices that it had. The samples have none.

## The rules that it keeps

An order *can be placed* if it keeps every group's limits and every clause that's switched on, and
has only options that are on sale, each no more often than its Up to, and none with a size in which it
has a dash. That's `Dish.accepts`, in [dish.stet](site/src/rules/dish.stet).

### Proved, for every dish

The page may give up on a hard question, and say "too tangled to check". These rules are about the answers
that it does give. When it may give up is set out below them.

1. **The starting price belongs to an order that can be placed,** and no such order costs less. The
   same goes for each option's price under Price check. ([report.stet](site/src/rules/report.stet))
2. **An option is called dead only if no order that can be placed has it.** An option is called *short* only
   if it can be ordered, but never as often as its Up to says. Its figure is exact: some order has that many,
   and none has more. Unless the findings say that they're too tangled, they list every option on sale
   that's dead or short.
3. **A tick or a + is enabled only if the order can still be completed after a click on it,** and the click
   gives the price that was shown. It's disabled only if the order can't be completed, or that's too tangled
   to check. Unticking and − never lead to a dead end. ([trial.stet](site/src/rules/trial.stet))

   **The picks that are named as being in an option's way really do rule it out.** Those in "Not with Ham or
   Corn" each do so alone, and such a list leaves none out, unless it takes over 100 steps to tell. If no pick
   is found to be in the way, no order at all has that portion. ([blame.stet](site/src/rules/blame.stet))
4. **A click changes no other pick,** except to replace the old choice in a group with room for one,
   or if an untick or − leaves the rest too tangled to check.
5. **The trial order can always be completed,** even after the rules change. So long as the dish has a starting
   price, the order loses a portion only if it's off the menu, can't go with the picks kept above it, or is
   too tangled to check. If the dish has no starting price, the form can close. **An edit lets go of a pick that's
   on the menu only once an open form has lost it, and adds none.** That each edit takes that step, that the form
   names what it lost, and what Undo and Redo do to the picks, are only tested.
6. **An order gets a receipt if it can be placed, and only then.** The receipt's total is the price
   that was worked out for the form, and its charges and the base price add up to that.
   ([receipt.stet](site/src/rules/receipt.stet))
7. **The price never depends on the order of clicks.** The same portions have the same total, whichever
   was picked first. ([pricing.stet](site/src/rules/pricing.stet))
8. **Two halves cost the dearer one, or their average rounded down.** **With three free toppings, the three
   cheapest are free and the rest cost in full,** and likewise for any other number. No group charges more
   than its portions would cost in full.
9. **If an order has several of the sizes that an option's price varies by, the dearest price applies.**
   If it has none, the usual price does.
10. **A dish is removed, or an unreadable menu discarded, only after a yes.** That's proved of the two steps
    that do so. That the buttons use those steps, and that the question is about what then goes, is only tested.
    ([app.stet](site/src/app.stet))
11. **No order that can be placed has an option with a size in which it has a dash,** and a dash stands in
    the way of no other order. Once the size is picked, the option's tick or + is disabled. **Writing a cell
    leaves just that price, dash or blank in it,** and changes none of the option's other cells. Reading what
    was typed, and finding the option, are only tested.
    ([dish.stet](site/src/rules/dish.stet), [editing.stet](site/src/rules/editing.stet))
12. **The options that a clause would newly leave short** are just those that the findings would call short
    with it and don't now, with the same figures. That the preview compares the right two findings, and
    shows the answer, is only tested.

Rules 8 and 9 prove the arithmetic, given the right prices. Finding those is only tested: that each group uses
its own way of charging and its own sizes, that each portion gets its price in the chosen size, and that a
blank cell counts as the usual price.

### When it's too tangled to check

The search doesn't try every order. It rules out whole ranges of them, and it's proved never to skip
a cheaper one. It does have a budget of steps, since clauses can be made into a puzzle that would
take years. If that runs out, the answer is "too tangled to check". The budget is meant to stay as it is.

Long lists don't use it up, since of options that no rule tells apart, the search tries only the cheapest.
Nothing was too tangled in 18,000 of the tests' random pizzerias and boxes, or in 20,000 with long lists and up to
six clauses. That's measured, and isn't proved. Of two equally cheap orders, either may be shown.

It's proved when that answer may be given:

- Never, for a dish whose Up to figures add up to nine at most.
- In the findings, only once 20,000 steps are spent. They go first on the starting price, then on the options
  from the top down, and then on how often each can be ordered.
- For an option on the form, only once 20,000 steps are spent on its group.
- In both places, each option still gets 100 steps after that, and in the findings 100 more for its repeats.
  So a tangled option can't take the easy ones with it.
- For the trial order, only if it needs more than 20,000 steps. When it's rebuilt a pick at a time,
  each count that's tried gets at least 1,024.

Working out the starting price, the dead and short options, the trial order and which options are enabled is
proved to end, and not to crash unless the stack runs out. For the explanations, such as which rules are to
blame, that's only tested.

### Where the proofs stop

Apart from rule 10, the proofs are about the functions in site/src/rules/, and none is about what's
drawn. These are only tested:

- **That the page shows what those functions return,** which includes that the form shows that
  order, and that Place order is enabled for just a complete one. A test clicks through 94 random
  dishes, some with repeats or dashes, while their rules change. It compares the findings, ticks, counts, disabled
  options, prices and receipt with a separate, slow model. Price check is compared on 12. Other tests have answers worked
  out by hand.
- That the page gives an unsettled option no price, doesn't enable it or call it dead, and warns of it.
- That ordinary menus fit the budget. The proofs count the steps of the search as it's written, and
  don't say that it's quick. It's tested on the samples, a pizzeria with 105 options, 130 random
  ones with up to 60 flavours, and 60 random boxes of 20 from 30 with sizes and clauses. 30 of each are
  also tried with dashes in up to half of their cells. It's also tested on 200 dishes with long lists and high
  minimums, each with one clause and with three. The deepest search, of 200 options, is tested to fit the stack.
- That `accepts` and an order's total mean what this page says. They're compared with the model on
  every way of choosing from random dishes.
- The other explanations: which rules are blamed for a dead option or one that falls short, which wording a disabled option
  gets, that no pick is named that plays no part, what's still to choose, and a clause's preview. So are
  the receipt's names, and which of its items are struck out.
- That an older menu opens with Up to at 1.
- That a cell keeps what it holds through a reload and a file, that an older menu opens with no dashes, and
  that dashes go with their sizes. That a size's cell asks for the full keyboard is tested, but not on a real phone.
- That every press of − and + counts, that they work from the keyboard, and that the fields fit a phone.
- That long messages leave room on the form, in five windows from 320 × 640 to 1920 × 950.
- That the keys do what Undo and Redo do in each kind of field, and that a field then shows what's saved.
- Editing, undo, saving, files, and reading and writing amounts. That includes the refusal of twin names,
  unknown fields, a bad Up to and a bad dash, the offer of an unreadable menu, and double clicks.

That a dish refers only to its own options, and that no cell has both a price and a dash, is checked at
run time, on every change and every load.

## Known limits

- A dish can still be too tangled if its prices vary by a group from which an order takes many, such as a crust
  with a price for each of the 20 flavours in a box.
- The clause editor says "No matches" if a space follows an option's name.
- A clause's preview doesn't warn that it would kill an option that's sold out for now.
- "Still to choose" may name options that are sold out.
- Removing the group that prices vary by clears those prices and dashes with no notice. Undo brings them back.
- Changing Charge away from "all but the cheapest" and back again leaves 1 free, however many there were.
- If another tab removes an earlier dish, this one moves to the next dish with no notice.
- A large price grid scrolls its flavours and sizes out of sight.
- A pasted name is cut to 60 characters with no notice.

[REVIEWS.md](REVIEWS.md) has the steps for all but the first.

## Where the brief was silent

- An average is rounded down to the centavo. The free options are always the cheapest.
- In a group with room for one, a click replaces the old choice. A ticked option can always be unticked.
- Until an order is complete, its price is that of the cheapest way to complete it. With an average,
  that may include a cheaper second half.
- A sold-out option isn't called dead, but one that depends on it is.
- Removing an option never allows a new order. A clause that needed it stays, and shows what it kills.
- If a change to the rules spoils the trial order, that keeps what it can from the top down, and
  names the options still on the menu that it lost. So does an untick or − that leaves the order too
  tangled to check. If it loses one portion of several, it says "1 × Carne".
- A pick that's in the way is named with all its portions, even if fewer would be in the way too.
- A receipt's line for several portions shows what they cost together.
- When − or + is disabled by its own press, the focus goes to the count between them.
- A group's Up to field is blank while its options' figures differ.
- A dish has up to 20 groups and 200 options, a limit is at most 200 portions, and a price is at most R$ 9.999,99.
- The picture of the dish is a guess from the names of its groups and options.

## The code

site/src/rules/ has the rules and their proofs, with no page in them. site/src/workspace.stet has the
state, and site/src/views/ draws it. [search_steps.stet](site/src/rules/search_steps.stet) follows the
search in order to count its steps, so a change to `cheapest_below` has to be made there too. A new
kind of rule has to be allowed for in [stand_ins.stet](site/src/rules/stand_ins.stet), and a text field of a
dish should come from [fields.stet](site/src/views/fields.stet), which gives it the keys for Undo. A new
field in a dish's JSON has to be listed in [menu_fields.stet](site/src/rules/menu_fields.stet).

It uses Stet's look, icons, tabs, menus, dialogs, toasts, tooltips, shortcuts, MultiSelect, undo,
sortable and data_table. The rows of options are a sortable list and not a data_table, because they're
put in order by dragging and their price columns change with the dish. It leaves out extra/panes,
since the trial form is meant to stay as wide as a phone, and to drop below the editor on one.
