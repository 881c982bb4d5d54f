// Fields that save when they're left. One that's given nonsense says so, and goes back to its
// value.
import widgets/toasts
import ../rules/dish { Cell, Count, UpTo, read_cell, read_count, read_up_to }
import ../rules/money { Cents, amount, max_cents, reais }
import ../rules/order { max_options, max_up_to }
import ../undo_keys

// The most characters that can be typed as the name of a dish, a group or an option.
pub const max_name_length = 60

pub const price_advice: Text = "Write a price such as 12,50, up to {reais(max_cents)}."
const cell_advice: Text = "{price_advice} One dash means that it isn't sold that way."

// While it holds just what's saved, the keys undo a change to the menu and not the typing.
view Input(saved: Text, ...input) {
  <input
    ...
    on.keydown={if value == saved { undo_keys.press_in_saved_field(event) }}
    on.beforeinput={if value == saved { undo_keys.keep_from_browser_history(event) }}
  />
}

// A field for something that's about to be added. It holds nothing unsaved while it's empty.
pub view DraftField(edit text: Text, ...Input) {<Input ... saved="" value={edit @text}/>}

// It saves what `read` makes of the typing. If that's none, it gives the advice.
view Field<T: Copy + Owned>(saved: Text, read: fn(Str) -> T?, advice: Str, on.save: T, ...Input) {
  fn save(typed: Str) {
    wanted = read(typed) else return refuse_typing(advice)
    on.save(wanted)
  }

  <Input ... saved={saved} value={saved} on.change={save(value)}/>
}

pub fn refuse_typing(advice: Str) { toasts.show(advice, kind: :warning) }

pub view NameField(label: Str, name: Text, on.save: Text) {
  <Field
    class="name-field"
    aria-label={label}
    maxlength={max_name_length}
    saved={name}
    read={read_name}
    advice="A name can't be blank."
    on.save={on.save(value)}
  />
}

fn read_name(typed: Str) -> Text? {
  if typed.is_blank() { none } else { typed }
}

pub view PriceField(label: Str, price: Cents, on.save: Cents) {
  <Field
    class="price-field"
    aria-label={label}
    inputmode="decimal"
    saved={amount(price)}
    read={money.read}
    advice={price_advice}
    on.save={on.save(value)}
  />
}

// It asks a phone for the full keyboard, since a number pad may have no dash.
pub view CellField(label: Str, cell: Cell, usual_price: Cents, on.save: Cell) {
  <Field
    class="price-field"
    aria-label={label}
    inputmode="text"
    placeholder={amount(usual_price)}
    saved={cell_text(cell)}
    read={read_cell}
    advice={cell_advice}
    on.save={on.save(value)}
  />
}

fn cell_text(cell: Cell) -> Text {
  match cell {
    :blank => ""
    :price(price) => amount(price)
    :dash => "—"
  }
}

pub view CountField(label: Str, count: Count, on.save: Count) {
  <Field
    class="count-field"
    aria-label={label}
    inputmode="numeric"
    saved="{count}"
    read={read_count}
    advice="Write a whole number from 0 to {max_options}."
    on.save={on.save(value)}
  />
}

// It's blank where it stands for several options whose figures differ.
pub view UpToField(label: Str, up_to: UpTo?, on.save: UpTo) {
  <Field
    class="count-field"
    aria-label={label}
    inputmode="numeric"
    placeholder="–"
    saved={up_to.map(number => "{number}") else ""}
    read={read_up_to}
    advice="Write a whole number from 1 to {max_up_to}."
    on.save={on.save(value)}
  />
}
