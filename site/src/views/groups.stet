// The editor for a dish's groups: their limits, and how each is priced.
import icons { Icon }
import widgets/menus { Menu, MenuItem }
import widgets/toasts
import ../rules/dish { Dish, Group, GroupId, Pricing, max_groups }
import ../rules/editing { GroupEdit }
import ../rules/order { OptionId }
import ../workspace
import ./fields { CountField, DraftField, NameField, PriceField, UpToField, max_name_length }
import ./options { Options }

// The ways of pricing, as a select offers them.
table Method    | label: Str {
  each          | "each in full"
  dearest       | "the dearest"
  average       | "the average"
  cheapest_free | "all but the cheapest"
}

table method_of(pricing: Pricing) -> Method {
  :each             => :each
  :dearest          => :dearest
  :average          => :average
  :cheapest_free(_) => :cheapest_free
}

table pricing_for(method: Method) -> Pricing {
  :each          => :each
  :dearest       => :dearest
  :average       => :average
  :cheapest_free => :cheapest_free(1)
}

pub view Groups(dish: Dish, dead: List<OptionId>) {
  <div class="groups">
    <div class="sheet dish">
      <NameField label="Dish name" name={dish.name} on.save={workspace.change(:rename(value))}/>
      <span class="setting">
        "Base price R$"
        <PriceField
          label="Base price"
          price={dish.base_price}
          on.save={workspace.change(:base_price(value))}
        />
      </span>
    </div>
    for at, group in dish.groups key group.id {
      <section class="sheet" aria-label="Group {group.name}">
        <Heading group={group} is_first={at == 0} is_last={at == dish.groups.size - 1}/>
        <Settings dish={dish} group={group}/>
        <Options dish={dish} group={group} dead={dead}/>
      </section>
    }
    if dish.groups.size < max_groups {
      <NewGroup/>
    } else {
      <p class="muted">"A dish can have up to {max_groups} groups."</p>
    }
  </div>
}

fn change(group: Group, how: GroupEdit) { workspace.change(:group(group.id, how)) }

view Heading(group: Group, is_first: Bool, is_last: Bool) {
  <header>
    <NameField
      label="Name of group {group.name}"
      name={group.name}
      on.save={change(group, :rename(value))}
    />
    <Menu aria-label="More for {group.name}" class="ghost icon">
      view label() { <Icon name={icons.ellipsis}/> }
      <MenuItem disabled={is_first} on.click={workspace.change(:move_group(group.id, true))}>
        "Move up"
      </MenuItem>
      <MenuItem disabled={is_last} on.click={workspace.change(:move_group(group.id, false))}>
        "Move down"
      </MenuItem>
      <MenuItem on.click={workspace.change(:remove_group(group.id))}>"Remove group"</MenuItem>
    </Menu>
  </header>
}

view Settings(dish: Dish, group: Group) {
  live others = dish.groups.filter(other => other.id != group.id)

  fn vary_by(other_group: GroupId?) {
    if group.options.any(
      option => not option.special_prices.is_empty() or not option.not_sold_with.is_empty()
    ) {
      toasts.show("{group.name} went back to its usual prices. Undo brings back the others.")
    }

    change(group, :priced_by(other_group))
  }

  <div class="settings">
    <span class="setting">
      "Choose"
      <CountField
        label="Minimum for {group.name}"
        count={group.limits.least}
        on.save={change(group, :least(value))}
      />
      "to"
      <CountField
        label="Maximum for {group.name}"
        count={group.limits.most}
        on.save={change(group, :most(value))}
      />
    </span>
    <span class="setting">
      "Charge"
      <select
        aria-label="Pricing for {group.name}"
        value={method_of(group.pricing)}
        on.change={change(group, :pricing(pricing_for(value)))}
      >
        for method in Method.all { <option value={method.name}>{method.label}</option> }
      </select>
      if group.pricing is :cheapest_free(count) {
        <CountField
          label="Free options in {group.name}"
          count={count}
          on.save={change(group, :pricing(:cheapest_free(value)))}
        />
      }
    </span>
    if not @others.is_empty() {
      <span class="setting">
        "Prices vary by"
        <select
          aria-label="Prices in {group.name} vary by"
          value={group.priced_by}
          on.change={vary_by(value)}
        >
          <option value="">"nothing"</option>
          for other in @others { <option value="{other.id}">{other.name}</option> }
        </select>
      </span>
    }
    if group.options.first() is some(first) {
      is_shared = group.options.all(option => option.up_to == first.up_to)
      <span class="setting">
        "Up to"
        <UpToField
          label="Up to for all of {group.name}"
          up_to={if is_shared { first.up_to } else { none }}
          on.save={change(group, :up_to_for_all(value))}
        />
        "of each"
      </span>
    }
  </div>
}

view NewGroup() {
  var name = ""

  fn add() {
    if @name.is_blank() { return }
    workspace.change(:add_group(@name))
    @name = ""
  }

  <form class="new-group" on.submit={add()}>
    <DraftField
      aria-label="New group"
      placeholder="A new group, such as Size or Drinks"
      maxlength={max_name_length}
      text={edit @name}
    />
    <button disabled={@name.is_blank()}><Icon name={icons.plus}/>"Add group"</button>
  </form>
}
