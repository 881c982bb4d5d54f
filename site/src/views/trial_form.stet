// The order form as a customer would meet it.
import icons { Icon }
import ../rules/dish { Dish, Group }
import ../rules/money { reais }
import ../rules/order { Order }
import ../rules/receipt { place }
import ../rules/search { Answer }
import ../rules/trial { Offer, Trial, after_click, is_too_tangled, is_untick, offers }
import ../sketch { sketch }
import ../wording
import ../workspace
import ./plate { Plate }
import ./ticket { Ticket }

pub view TrialForm(dish: Dish, start: Answer) {
  <aside id="trial" class="trial" aria-label="Trial order" tabindex="-1">
    <header id="trial-header">
      <div>
        <h2>"Trial order"</h2>
        <p class="dish-name">{dish.name}</p>
        if start is :cheapest(quote) { <p class="advertised">"from {reais(quote.price)}"</p> }
        <button
          class="link"
          disabled={workspace.wanted.is_empty()}
          on.click={workspace.pick(Order.empty())}
        >
          "Start over"
        </button>
      </div>
      <Plate picture={sketch(dish, pictured(workspace.trial_order))}/>
    </header>
    if workspace.trial_order is some(trial) {
      <div class="questions">
        <p class="hint">
          "Each amount is what that click would do to the price below. "
          "It includes whatever else the click calls for, such as a larger size."
        </p>
        for group in dish.groups {
          if not group.options.is_empty() { <Question dish={dish} group={group} trial={trial}/> }
        }
      </div>
      <Checkout dish={dish} trial={trial}/>
    } else {
      <p class="closed">"The form opens once there's an order that can be placed."</p>
    }
  </aside>
}

// Until something is picked, the drawing is of the order that's advertised.
fn pictured(trial: Trial?) -> Order {
  current = trial else return Order.empty()
  if current.picks.is_empty() { current.quote.order } else { current.picks }
}

view Question(dish: Dish, group: Group, trial: Trial) {
  live limits = dish.limits_given(group, trial.picks)
  live count = group.count_in(trial.picks)
  live remark = wording.pricing_text(group.pricing)

  <fieldset class.single={@limits.1 == 1}>
    <legend>
      <span>
        <strong>{group.name}</strong>
        <small>
          "Choose {wording.limits_text(@limits.0, @limits.1)}"
          if not @remark.is_empty() { ", {@remark}" }
        </small>
      </span>
      if @count < @limits.0 {
        <span class="badge warning">"Required"</span>
      } else {
        <span class="badge" class.success={@count > 0}>"{@count}/{@limits.1}"</span>
      }
    </legend>
    for offer in offers(dish, group, trial.picks) key offer.option.id {
      <Choice dish={dish} group={group} trial={trial} offer={offer}/>
    }
  </fieldset>
}

// An option that's been picked can always be taken off, since that can't lead to a dead end.
view Choice(dish: Dish, group: Group, trial: Trial, offer: Offer) {
  live option = offer.option
  live portions = trial.picks.portions(@option.id)
  live is_barred = @portions == 0 and not offer.is_enabled()
  live note = match offer.outlook {
    _ if is_untick(trial.picks, @option) => ""
    :open(after) => wording.change_text(after.quote.price - trial.quote.price)
    :dead_end =>
      wording.obstacle_text(dish, group, @option, after_click(dish, group, trial.picks, @option))
    :unsettled => "Too tangled to check"
  }

  if @option.up_to == 1 {
    <label class="choice" class.picked={@portions > 0} class.barred={@is_barred}>
      <input
        type="checkbox"
        aria-label="Order {wording.option_name(dish, @option.id)}"
        aria-describedby="note-{@option.id}"
        checked={@portions > 0}
        disabled={@is_barred}
        on.change={workspace.click(dish, group, @option)}
      />
      <span class="name">{@option.name}</span>
      <small id="note-{@option.id}">{@note}</small>
    </label>
  } else {
    <div class="choice" class.picked={@portions > 0} class.barred={@is_barred}>
      <Stepper dish={dish} group={group} offer={offer} portions={@portions}/>
      <span class="name">{@option.name}</span>
      <small id="note-{@option.id}">{@note}</small>
    </div>
  }
}

// A button that's disabled by its own press loses the focus. That goes to the count, since on the
// other button one key too many would undo the last.
view Stepper(dish: Dish, group: Group, offer: Offer, portions: Int) {
  live id = offer.option.id
  live name = wording.option_name(dish, @id)

  fn take_off() {
    workspace.take_off_portion(@id)
    if not workspace.wanted.has(@id) { Window.focus("count-{@id}") }
  }

  fn add() {
    workspace.click(dish, group, offer.option)
    if workspace.clicked(dish, group, offer.option) is none { Window.focus("count-{@id}") }
  }

  <span class="stepper">
    <button
      class="icon small"
      aria-label="One less {@name}"
      disabled={portions == 0}
      on.click={take_off()}
    >
      "−"
    </button>
    <output id="count-{@id}" aria-label="Portions of {@name}" tabindex="-1">"{portions}"</output>
    <button
      class="icon small"
      aria-label="One more {@name}"
      aria-describedby="note-{@id}"
      disabled={not offer.is_enabled()}
      on.click={add()}
    >
      "+"
    </button>
  </span>
}

view Checkout(dish: Dish, trial: Trial) {
  var is_placed = false
  live receipt = place(dish, trial.picks)

  <footer>
    if wording.lost_text(dish, workspace.wanted, trial.picks) is some(lost) {
      <div class="message">
        <p class="dropped" role="status">
          if is_too_tangled(dish, workspace.wanted) {
            "This order was too tangled to check, so it lost {lost}."
          } else {
            "The rules changed, so this order lost {lost}."
          }
        </p>
      </div>
    }
    <p class="sum" aria-live="polite">
      <span>
        if trial.is_complete() { "Total" } else { "From" }
      </span>
      <strong>{reais(trial.quote.price)}</strong>
    </p>
    if not trial.is_complete() {
      <div class="message">
        <p class="needs">"Still to choose: {wording.still_needed(dish, trial.picks).join("; ")}"</p>
      </div>
    }
    <div class="buttons">
      if not trial.is_complete() {
        <button on.click={workspace.pick(trial.quote.order)}>
          <Icon name={icons.wand_sparkles}/>"Finish cheaply"
        </button>
      }
      <button class="primary" disabled={@receipt is none} on.click={@is_placed = true}>
        "Place order"
      </button>
    </div>
  </footer>
  if @is_placed and @receipt is some(receipt) {
    <Ticket name={dish.name} receipt={receipt} on.close={@is_placed = false}/>
  }
}
