// Fields that save when they're left. One that's given nonsense says so, and goes back to its
// value.
import widgets/toasts
import ../rules/dish { Cell, Count, UpTo, read_cell, read_count, read_up_to }
import ../rules/money { Cents, amount, max_cents, reais }
import ../rules/order { max_options, max_up_to }
import ../undo_keys

pub fn price_advice() -> Text { "Write a price such as 12,50, up to {reais(max_cents)}." }

// While it holds just what's saved, the keys undo a change to the menu and not the typing.
view Field(saved: Text, ...input) {
  <input
    ...
    value={saved}
    on.keydown={if value == saved { undo_keys.press_in_saved_field(event) }}
    on.beforeinput={if value == saved { undo_keys.keep_from_browser_history(event) }}
  />
}

// A field for something that's about to be added. It holds nothing unsaved while it's empty.
pub view DraftField(edit text: Text, ...input) {
  <input
    ...
    value={edit @text}
    on.keydown={if @text.is_empty() { undo_keys.press_in_saved_field(event) }}
    on.beforeinput={if @text.is_empty() { undo_keys.keep_from_browser_history(event) }}
  />
}

pub view NameField(label: Str, name: Text, on.save: Text) {
  <Field
    class="name-field"
    aria-label={label}
    maxlength="60"
    saved={name}
    on.change={if value.is_blank() { refuse("A name can't be blank.") } else { on.save(value) }}
  />
}

pub view PriceField(label: Str, price: Cents, on.save: Cents) {
  fn save(typed: Str) {
    cents = money.read(typed) else return refuse(price_advice())
    on.save(cents)
  }

  <Field
    class="price-field"
    aria-label={label}
    inputmode="decimal"
    saved={amount(price)}
    on.change={save(value)}
  />
}

// It asks a phone for the full keyboard, since a number pad may have no dash.
pub view CellField(label: Str, cell: Cell, usual_price: Cents, on.save: Cell) {
  fn save(typed: Str) {
    wanted = read_cell(typed)
      else return refuse("{price_advice()} One dash means that it isn't sold that way.")

    on.save(wanted)
  }

  <Field
    class="price-field"
    aria-label={label}
    inputmode="text"
    placeholder={amount(usual_price)}
    saved={cell_text(cell)}
    on.change={save(value)}
  />
}

fn cell_text(cell: Cell) -> Text {
  match cell {
    :blank => ""
    :price(price) => amount(price)
    :dash => "—"
  }
}

pub view CountField(label: Str, count: Count, on.save: Count) {
  fn save(typed: Str) {
    number = read_count(typed) else return refuse("Write a whole number from 0 to {max_options}.")
    on.save(number)
  }

  <Field
    class="count-field"
    aria-label={label}
    inputmode="numeric"
    saved="{count}"
    on.change={save(value)}
  />
}

// It's blank where it stands for several options whose figures differ.
pub view UpToField(label: Str, up_to: UpTo?, on.save: UpTo) {
  fn save(typed: Str) {
    number = read_up_to(typed) else return refuse("Write a whole number from 1 to {max_up_to}.")
    on.save(number)
  }

  <Field
    class="count-field"
    aria-label={label}
    inputmode="numeric"
    placeholder="–"
    saved={up_to.map(number => "{number}") else ""}
    on.change={save(value)}
  />
}

pub fn refuse(advice: Str) { toasts.show(advice, kind: :warning) }
