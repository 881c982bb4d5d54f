# Menu Option Rule Builder

This page is for whoever puts a restaurant's customizable dishes on a delivery service. You describe
a dish's choices, their prices and the clauses that tie them together. As you work, the page finds
the *dead* options, which nobody can order, and names the rules to blame. It also works out a
starting price that a customer can really pay, and lets you try the order form.

## Starting it

The page runs in the browser and needs no server. It's written in Stet, whose pages are
experimental, and it has only been tried in Chromium. Run this command in the project's folder, and
open http://127.0.0.1:8080.

    stet run --watch

## Building a dish

Choose a sample dish along the top, or press **New dish**. Every change is saved in this browser.

1. Under **Choices**, add groups such as Size or Toppings, and give each its options and their
   prices. Say how many a customer may choose from the group, and how it charges for them.
2. Under **Clauses**, say which options only come with others, never come with others, or narrow a
   group's limits.
3. Read the findings at the top, which give the starting price and the dead options. **Price check**
   lists the cheapest order that has each option.
4. Order the dish on the **Trial order** form, as a customer would. Placing the order shows a
   receipt, and sends nothing.

### An example

A first visit opens on Pizza meio a meio, a half-and-half pizza with a mistake in it.

1. **Find the dead crust.** The findings say "1 option that nobody can order", and name Chocolate
   crust. The four rules below it show why. That crust only comes with Brigadeiro, and Brigadeiro
   only comes with Broto, the smallest size. But every crust needs Média or Grande, and a pizza has
   just one size.
2. **Mend it.** Press **Switch off** beside "Chocolate crust only comes with Brigadeiro". The
   findings now say "No dead options".
3. **Read the starting price.** It's R$ 29,90, for Broto + Margherita. Broto + Muçarela would be
   R$ 24,90, but a clause rules that order out, so that price mustn't be advertised.
4. **Place a trial order.** On the form, tick Grande, Calabresa, Camarão and Chocolate crust, and
   press **Place order**. The receipt charges 79,90 for the dearer half and 12,00 for the crust,
   which makes R$ 91,90.

## What is proved and what is only tested

The page makes three promises, and each is proved for every dish.

- The starting price belongs to an order that can really be placed.
- An option is enabled only if the order can still be completed.
- The price never depends on the order of clicks.

In the rules below, a rule that's marked **Proved** holds for every dish, and **every other rule is
only tested**. The page may give up on a hard question and say that it's [too tangled to
check](#too-tangled-to-check), so the proofs are about the answers that it does give.

The proofs are about the functions that work the answers out, and none is about what's drawn. These
things are only tested:

- **The page shows what those functions return.** A test clicks through 94 random dishes, some with
  repeats or dashes, while their rules change. It compares the findings, ticks, counts, disabled
  options, prices and receipt with a separate, slow model. Price check is compared on 12 dishes.
  Other tests have answers that were worked out by hand.
- **"Can be placed" and an order's total mean what the rules below say.** Every proof rests on those
  two, so they're compared with the model on every way of choosing from random dishes.

## The rules

### Orders and portions

An order *can be placed* if it keeps every group's limits and every clause that's switched on. It
also has to have only options that are on sale, each no more often than its Up to, and none with a
size in which it has a dash.

- An option's **Up to** is the most portions of it in one order. It's a whole number from 1 to 20,
  and anything else is refused, whether it's typed or imported. It's 1 for a new option.
- A group can set Up to for all its options, as one step of Undo. That field is blank while their
  figures differ.
- A group's limits and a clause's limits count portions. Otherwise clauses, and prices by size, ask
  only whether there's at least one portion.
- Completing an order may add portions of what's already picked, so the starting price, Price check
  and Finish cheaply all use repeats.
- Several portions read "2 × Bacon" wherever an order or a pick is named.
- A dish has up to 20 groups and 200 options. A limit is at most 200 portions, and a price is at
  most R$ 9.999,99.

### Prices

A group charges for each option in full, for the dearest, for the average, or for all but the
cheapest few. Its prices can vary by another group. That's usually Size, so a *size* here means an
option of that group, whichever it is. Each option then has a *cell* for each size, beside its usual
price.

- **Proved:** The price never depends on the order of clicks. The same portions have the same total,
  whichever was picked first.
- **Proved:** Two halves cost the dearer one, or their average rounded down to the centavo. With
  three free toppings, the three cheapest are free and the rest cost in full, and likewise for any
  other number. No group charges more than its portions would cost in full.
- **Proved:** If an order has several of an option's sizes, the dearest of their prices applies. If
  it has none of them, the usual price does.
- Each portion is priced like a separate option, in the chosen size. So an average is over all the
  portions and is rounded down once, and the free ones are the cheapest portions.
- An empty cell counts as the usual price.

The proofs cover the arithmetic, given the right prices. It's only tested that each group uses its
own way of charging and its own sizes, and that amounts are read and written correctly.

### A dash for "not in this size"

- **Proved:** No order that can be placed has an option with a size in which it has a dash, even if
  it has another size too. A dash stands in the way of no other order. Once the size is picked, the
  option's tick or + is disabled.
- If the option is picked first, the size is disabled. Either way the form gives its usual reasons,
  such as "Not with Grande".
- **Proved:** Writing a cell leaves just that price, dash or blank in it, and changes none of the
  option's other cells. Reading what was typed, and finding the option, are only tested.
- Each change to a cell is one step of Undo. A cell keeps what it holds through a reload, an export
  and an import.
- One hyphen, en dash or em dash will do, with or without spaces around it, and shows as "—". Every
  other price field refuses a dash.
- A dash isn't a clause. The findings name an option's dashes as one rule, as in "Camarão isn't sold
  with Média or Grande". The lower price that "the clauses rule out" never comes from a dashed cell.
- Removing a size removes its dashes. Changing what a group's prices vary by clears its cells, and a
  notice says so.

### The findings and Price check

- **Proved:** The starting price belongs to an order that can be placed, and no such order costs
  less. The same goes for each option's price under Price check. Of two equally cheap orders, either
  may be shown.
- **Proved:** An option is called dead only if no order that can be placed has it. A sold-out option
  isn't called dead, but one that depends on it is.
- **Proved:** An option is called *short* only if it's on sale and can be ordered, but never as
  often as its Up to says. Its figure is exact: some order has that many portions, and none has
  more.
- **Proved:** Unless the findings are too tangled, they have every option on sale that's dead or
  short.
- The dead options and the short ones are listed apart, and each list shows three at first. A dead
  option comes with the rules to blame, and a short one with the rules in the way of one more
  portion.

### Clauses

- Before you save a clause, its preview shows which options it would kill, which it would leave
  short, and what it would do to the starting price.
- **Proved:** The options that a clause would newly leave short are just those that the findings
  would call short with it and don't now, with the same figures. That includes a dead option that it
  would bring back, but not in full. It leaves out one that's short already. It's only tested that
  the preview compares the right two findings.
- Removing an option never allows a new order. A clause that needed it stays, and the findings show
  what it kills.

### The trial form

- **Proved:** A tick or a + is enabled only if the order can still be completed after a click on it,
  and the click gives the price that was shown. It's disabled only if the order can't be completed,
  or that's too tangled to check.
- **Proved:** Unticking and − never lead to a dead end.
- **Proved:** A click changes no other pick, except to replace the old choice in a group with room
  for one, or if an untick or − leaves the rest too tangled to check.
- **Proved:** Until an order is complete, its price is that of the cheapest way to complete it. With
  an average, that may include a cheaper second half.
- Each option shows what a click would do to the price, or why it's disabled. A hint says that the
  amount includes whatever else the click calls for, such as a larger size. "Still to choose" says
  what the order lacks.
- A ticked option can always be unticked. An option with Up to above 1 has −, its count and + in
  place of a tick, and − is enabled whenever there's a portion.
- Every press of − or + counts, however quick, and both work from the keyboard. When one is disabled
  by its own press, the focus goes to the count between them.
- The picture of the dish is a guess from the names of its groups and options.

### Why an option is disabled

- **Proved:** The picks that are named as being in an option's way really do rule it out. If no pick
  is found to be in the way, no order at all has that portion.
- **Proved:** The picks in "Not with Olives, Onion or Corn" each rule it out alone. Such a list
  leaves none out, unless it takes over 100 steps of the search to tell.
- Picks are named in the form's order, and those that only rule an option out together are joined by
  "and". No pick is named that plays no part. A pick is named with all its portions, even if fewer
  would be in the way too.
- A full group says "Limit of 2 reached", even if some picks would also rule the option out. They're
  named once there's room.
- A disabled + says "No more than 2" if the option is picked and no order at all has one more.
  Otherwise it gives a reason that a disabled tick could have, which is true of that next portion.

### What a spoilt trial order keeps

An edit to the dish can spoil the trial order, and so can an untick or − that leaves it too tangled
to check.

- **Proved:** What's kept can always be completed. Picks are kept from the top of the form down, and
  a portion is lost only if it's off the menu, can't go with the picks kept above it, or is too
  tangled to check.
- The form names what was lost and is still on the menu. If that's one portion of several, it says
  "1 × Carne".
- **Proved:** The form closes only if the dish has no starting price.
- **Proved:** An edit adds no pick, and lets go of one that's on the menu only once an open form has
  lost it. So the order waits while the form is closed, through any number of edits. An edit, Undo
  and Redo all drop the picks of an option that has gone, so a new option can't take them over. This
  is proved of the functions that carry the picks over, and it's only tested that each edit, Undo
  and Redo call them.
- Opening another dish empties the order.

### The receipt

- **Proved:** An order gets a receipt if it can be placed, and only then. The receipt's total is the
  price that was worked out for the form, and its charges and the base price add up to that.
- Place order is enabled just when the order is complete.
- A line for several portions shows what they cost together. An option's free portions are listed
  apart from its paid ones, and their price is struck out.

### Too tangled to check

The search doesn't try every order. It rules out whole ranges of them, and of options that no rule
tells apart it tries only the cheapest. But clauses can be made into a puzzle that would take years,
so the search has a budget of steps. If that runs out, the answer is "too tangled to check".

- The page warns of an option that's too tangled, and gives it no price or figure. It doesn't enable
  it or call it dead.
- **Proved:** The search never skips a cheaper order.
- **Proved:** It never gives up on a dish whose Up to figures add up to nine at most.
- **Proved:** The findings give up only once 20,000 steps are spent. These go first on the starting
  price, then on the options from the top down, and then on how often each can be ordered. The form
  gives up on an option only once 20,000 steps are spent on its group.
- **Proved:** In both places each option gets 100 steps even after that, and in the findings it gets
  100 more for its repeats. So a tangled option can't take the easy ones with it.
- **Proved:** The trial order is too tangled only if it needs more than 20,000 steps. When it's
  rebuilt a pick at a time, each count that's tried gets at least 1,024.
- **Proved:** Working out the starting price, the dead and short options, the trial order and which
  options are enabled always ends, and doesn't crash unless the stack runs out. For the
  explanations, such as which rules are to blame, that's only tested. The deepest search, of 200
  options, is tested to fit the stack.
- Ordinary menus fit the budget, even with long lists, and a box of 20 from 30 flavours is ordinary.

The proofs count the steps of the search as it's written, and don't say that it's quick. That
ordinary menus fit is tested on the samples, a pizzeria with 105 options, 130 random pizzerias with
up to 60 flavours, and 60 random boxes with sizes and clauses. Thirty of each random kind are also
tried with dashes in up to half of their cells. Another 200 dishes have long lists and high
minimums, and each is tried with one clause and with three. In a larger run that was made once,
nothing was too tangled in 18,000 pizzerias and boxes, or in 20,000 dishes with long lists and up to
six clauses.

### Names

- A name that's typed or pasted is saved without any kind of space at its ends, and with its accents
  composed (NFC).
- Neither Add nor a rename may give two options in one group the same name, once both are tidied in
  that way. Names differ if their capitals or accents do, or if their letters merely look alike,
  such as a Latin and a Cyrillic "o". Options in different groups may share a name.
- A saved menu or a file that already has such twins opens, and can be edited in every other way.

### Undo and removing

- An edit or an import that's refused or cancelled changes nothing, and adds no step to Undo.
- Ctrl+Z does what Undo does, and Ctrl+Shift+Z does what Redo does. They do so even in a field of
  the dish, so long as it holds nothing unsaved. A field for a new option or group holds nothing
  while it's empty. Partway through typing, or in a dialog, the keys undo only the typing. At any
  other time a field shows what's saved.
- A double click on a button that removes something removes one thing. Two separate clicks remove
  two.
- Removing a group, an option or a clause doesn't ask. Removing a dish asks first, and names the
  dish. Cancel has the focus, and it or Escape changes nothing. If another tab changes the menu
  meanwhile, the question closes and removes nothing. Undo brings a removed dish back.
- **Proved:** The two steps that remove a dish and discard an unreadable menu are taken only after a
  yes. It's only tested that the buttons use those steps, and that the question is about what then
  goes.

### Saving and files

- The menu is saved in this browser, though text that's still being typed may be lost on a reload.
  It can be exported and imported as JSON.
- An import refuses a file that has a field that the page doesn't know, at any depth, and names one
  such field.
- A field that's left out takes its default, if it has one. So a menu with no `up_to` opens with Up
  to at 1, and one with no `not_sold_with` opens with no dashes.
- An option's dashes are saved as `not_sold_with`, which lists the ids of those sizes. An import is
  refused if that lists anything but one of the option's sizes, a size for which it also has a
  price, or a size twice.
- A dish refers only to its own options, and no cell has both a price and a dash. That's checked on
  every change and every load.
- A saved menu that can't be read is offered as a download, exactly as it was stored. The offer
  stays through edits and reloads until it's discarded, which asks first and can't be undone. If
  there are several, each has its own offer.

### Small screens

These rules are tested in small windows, but not on a real phone.

- On a phone, going to the trial order lands on its header, and every field under Choices can be
  reached without scrolling sideways.
- A size's cell brings up a phone's full keyboard, since a number pad may have no dash.
- "Still to choose" and "this order lost…" scroll once they're over three lines or so. Even
  together, they leave room for three options, the price and the buttons. That's tested in five
  windows, from 320 × 640 to 1920 × 950.

## Known limits

- A dish can be too tangled to check if its prices vary by a group from which an order takes many
  options. An example is a crust that has a price for each flavour, in a box of 20 flavours.
- The clause editor says "No matches" if you type a space after an option's name, as a phone's
  keyboard may do for you.
- A clause's preview doesn't warn that it would kill an option that's sold out for now. The option
  shows as dead only once it's on sale again.
- "Still to choose" may name options that are sold out. With Média sold out, ticking Muçarela asks
  for "Média or Grande".
- If you remove a group that prices vary by, such as Size, those prices and dashes are cleared with
  no notice. Undo brings them back.
- If you change a group's Charge away from "all but the cheapest" and back again, it has 1 free
  option, however many it had.
- If another tab removes a dish that comes before the open one, this tab moves to the next dish with
  no notice. Your next edit then goes to that dish.
- A large price grid scrolls its headings out of sight, so you may type in a cell without seeing its
  flavour or its size.
- A pasted name is cut to its first 60 characters with no notice.

## The code

    stet prove      # proves the claims
    stet test       # runs the tests, some of which need Chromium
    stet release    # writes the site to site/dist

site/src/rules/ has the rules and their proofs, with no page in them.
[workspace.stet](site/src/workspace.stet) has the state, and site/src/views/ draws it. What the
rules above call a size, the code and the saved menu call a *partner*.

| Subject | Its code and claims, in site/src/rules/ | Its tests on the page, in site/src/ |
|-|-|-|
| Orders and portions | dish, order | up_to, portions |
| Prices | pricing, price_facts, money | prices |
| Dashes | dish, editing | dashes |
| The findings and Price check | report, blame | findings, shortfalls, price_checking |
| Clauses | report, ../clause_draft | clause_writing |
| The trial form, and why an option is disabled | trial, blame | ordering, portions |
| A spoilt trial order | trial | kept_picks |
| The receipt | receipt | receipts |
| The search, and giving up | search, span, span_prices, branching, price_floor, stand_ins | giving_up, large_dishes |
| Editing and names | editing | choices, twins |
| Undo and removing | ../workspace, ../undo_keys, ../app | undo, dishes, double_clicks |
| Saving and files | menu, menu_fields, ../files, ../unreadable | saving, files, unreadable |
| Small screens | | phones, long_messages |

app.tests follows the example above, and random_orders.tests compares the page with the slow model
in rules/model.tests. The tests share the steps in helpers.tests and the dishes in
rules/fixtures.tests.

Some changes have to be made in a second place.

- [search_steps.stet](site/src/rules/search_steps.stet) follows the search in order to count its
  steps, so a change to `cheapest_below` has to be made there too.
- A new kind of rule has to be allowed for in [stand_ins.stet](site/src/rules/stand_ins.stet).
- A new field in a dish's JSON has to be listed in
  [menu_fields.stet](site/src/rules/menu_fields.stet).
- A text field of a dish should come from [fields.stet](site/src/views/fields.stet), which gives it
  the keys for Undo.

The page uses Stet's look, icons, tabs, menus, dialogs, toasts, tooltips, shortcuts, MultiSelect,
undo, sortable and data_table. The rows of options are a sortable list and not a data_table, because
they're put in order by dragging and their price columns change with the dish. It leaves out
extra/panes, since the trial form is meant to stay as wide as a phone, and to drop below the editor
on one.
