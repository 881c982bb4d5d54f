// The editor for one group's options and their prices.
import icons { Icon }
import extra/sortable { Sortable }
import ../rules/dish { Dish, Group, Option }
import ../rules/editing { OptionEdit }
import ../rules/money { Cents }
import ../rules/order { OptionId, max_options }
import ../wording
import ../workspace
import ./fields {
  CellField, DraftField, NameField, PriceField, UpToField, max_name_length, price_advice,
  refuse_typing,
}

pub view Options(dish: Dish, group: Group, dead: List<OptionId>) {
  live partners = dish.partners(group)

  if not group.options.is_empty() {
    <div class="options">
      <div class="headings" aria-hidden="true">
        <span class="name">"Option"</span>
        <span class="price">{price_heading(@partners)}</span>
        for partner in @partners { <span class="price">{partner.name}</span> }
        <span class="up-to">"Up to"</span>
        <span class="sale">"On sale"</span>
        <span class="remove"></span>
      </div>
      <Sortable
        items={group.options}
        id={option => option.id}
        name={option => option.name}
        label="Options in {group.name}"
        by_handle_only={true}
        on.move={workspace.change(:group(group.id, :move_option(value.id, value.to.index)))}
      >
        view row(option) {
          <Row
            group={group}
            option={option}
            label={wording.option_name(dish, option.id)}
            partners={@partners}
            is_dead={dead.has(option.id)}
          />
        }
      </Sortable>
    </div>
  }
  if dish.options().size < max_options {
    <NewOption group={group}/>
  } else {
    <p class="muted">"A dish can have up to {max_options} options."</p>
  }
}

fn price_heading(partners: [Option]) -> Text {
  if partners.is_empty() { "Price R$" } else { "Usual R$" }
}

// On a phone a row's fields wrap, so each has a caption in place of its column's heading.
view Caption(text: Str) { <small class="caption" aria-hidden="true">{text}</small> }

view Row(group: Group, option: Option, label: Str, partners: List<Option>, is_dead: Bool) {
  fn change(how: OptionEdit) { workspace.change(:option(option.id, how)) }

  fn rename(typed: Str) {
    if wording.twin_text(group, typed, renamed: option.id) is some(text) {
      return refuse_typing(text)
    }

    change(:rename(typed))
  }

  <div class="option" class.sold-out={option.is_sold_out}>
    <span class="name">
      <NameField label="Name of {label}" name={option.name} on.save={rename(value)}/>
      if is_dead { <span class="badge danger">"Dead"</span> }
    </span>
    <span class="fields">
      <span class="price">
        <Caption text={price_heading(partners)}/>
        <PriceField label="Price of {label}" price={option.price} on.save={change(:price(value))}/>
      </span>
      for partner in partners {
        <span class="price">
          <Caption text={partner.name}/>
          <CellField
            label="Price of {label} with {partner.name}"
            cell={option.cell(partner.id)}
            usual_price={option.price}
            on.save={change(:cell(partner.id, value))}
          />
        </span>
      }
      <span class="up-to">
        <Caption text="Up to"/>
        <UpToField label="Up to for {label}" up_to={option.up_to} on.save={change(:up_to(value))}/>
      </span>
      <span class="sale">
        <Caption text="On sale"/>
        <input
          type="checkbox"
          role="switch"
          aria-label="{label} is on sale"
          checked={not option.is_sold_out}
          on.change={change(:sold_out(not checked))}
        />
      </span>
    </span>
    <button
      class="remove ghost icon small"
      aria-label="Remove {label}"
      on.click={workspace.change(:remove_option(option.id))}
    >
      <Icon name={icons.x}/>
    </button>
  </div>
}

view NewOption(group: Group) {
  var name = ""
  var price = ""
  var problem: Text? = none

  fn add() {
    if @name.is_blank() { return }
    cents: Cents? = if @price.is_blank() { 0 } else { money.read(@price) }
    if wording.twin_text(group, @name) is some(text) {
      @problem = text
    } else if cents is some(valid) {
      workspace.change(:add_option(group.id, @name, valid))
      (@name, @price, @problem) = ("", "", none)
      Window.focus("new-option-{group.id}")
    } else {
      @problem = price_advice
    }
  }

  <form class="new-option" on.submit={add()}>
    <DraftField
      id="new-option-{group.id}"
      aria-label="New option in {group.name}"
      placeholder="A new option"
      maxlength={max_name_length}
      text={edit @name}
    />
    <DraftField
      class="price-field"
      aria-label="Price of the new option in {group.name}"
      placeholder="0,00"
      inputmode="decimal"
      text={edit @price}
    />
    <button aria-label="Add to {group.name}" disabled={@name.is_blank()}>
      <Icon name={icons.plus}/>"Add"
    </button>
    if @problem is some(text) { <p class="danger" role="alert">{text}</p> }
  </form>
}
