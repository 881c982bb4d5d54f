// The top of the workbench: the price that may be advertised, and what nobody can order.
import icons { Icon }
import ../rules/blame
import ../rules/dish { Dish, Option }
import ../rules/money { reais }
import ../rules/order { Order }
import ../rules/report { Report, misleading_start }
import ../rules/search { Quote }
import ../wording
import ../workspace

pub view Verdict(dish: Dish, report: Report) {
  <section class="verdict" aria-label="Findings" tabindex="-1">
    match report.start {
      :cheapest(quote) => {
        <StartingPrice dish={dish} quote={quote}/>
        <DeadOptions dish={dish} report={report}/>
        <Shortfalls dish={dish} report={report}/>
      }
      :impossible => {
        <NoPrice/>
        <div class="findings bad">
          <h2><Icon name={icons.circle_x}/>"Nobody can order this dish"</h2>
          <Causes dish={dish} picks={Order.empty()}/>
        </div>
      }
      :unsettled => {
        <NoPrice/>
        <div class="findings bad"><TooTangled/></div>
      }
    }
  </section>
}

view StartingPrice(dish: Dish, quote: Quote) {
  live misleading = misleading_start(dish, quote.price)

  <div class="start">
    <h2>"Honest starting price"</h2>
    <p class="figure">{reais(quote.price)}</p>
    <p class="cheapest">{wording.order_text(dish, quote.order)}</p>
    <button class="small" on.click={workspace.try_out(quote.order)}>
      "Try this order"<Icon name={icons.arrow_right}/>
    </button>
    if @misleading is some(lower) {
      <p class="misleading">
        "{wording.order_text(dish, lower.order)} would be "
        <s>{reais(lower.price)}</s>
        ", but the clauses rule it out."
      </p>
    }
  </div>
}

view NoPrice() {
  <div class="start">
    <h2>"Honest starting price"</h2>
    <p class="figure">"None"</p>
    <p class="misleading">
      "There's no price to advertise until an order is known to be possible."
    </p>
  </div>
}

const shown_at_first = 3

// How many of a list's options to show. Explaining one takes many searches, so the rest of a long
// list wait until they're asked for.
helper first_few(count: Size) {
  var shows_all = false
  pub live shown: Size = if @shows_all { count } else { min(count, shown_at_first) }
  pub live hidden = count - @shown

  pub fn show_all() { @shows_all = true }
}

view ShowMore(list: first_few) {
  if list.hidden > 0 {
    <button class="link" on.click={list.show_all()}>"Show {list.hidden} more"</button>
  }
}

view DeadOptions(dish: Dish, report: Report) {
  live dead = report.dead_options()
  live list = first_few(@dead.size)

  <div class="findings" class.bad={not @dead.is_empty() or not report.is_settled()}>
    if not report.is_settled() { <TooTangled/> }
    if not @dead.is_empty() {
      <h2>
        <Icon name={icons.triangle_alert}/>
        "{@dead.size.with_noun("option", "options")} that nobody can order"
      </h2>
      for option in @dead[..@list.shown] { <DeadOption dish={dish} option={option}/> }
      <ShowMore list={@list}/>
    } else if report.is_settled() {
      <h2><Icon name={icons.circle_check}/>"No dead options"</h2>
      <p class="muted">
        if report.standings.is_empty() {
          "There's nothing to choose yet."
        } else {
          "Every option on sale is in at least one order that can be placed."
        }
      </p>
    }
  </div>
}

view DeadOption(dish: Dish, option: Option) {
  <div class="dead">
    <h3>{wording.option_name(dish, option.id)}</h3>
    <Causes dish={dish} picks={Order.just(option.id, 1)}/>
  </div>
}

view Shortfalls(dish: Dish, report: Report) {
  live all = report.shortfalls()
  live list = first_few(@all.size)

  if not @all.is_empty() {
    <div class="findings shortfalls">
      <h2>
        <Icon name={icons.triangle_alert}/>
        "{@all.size.with_noun("option", "options")} that nobody can order as often as offered"
      </h2>
      for shortfall in @all[..@list.shown] key shortfall.option.id {
        <div class="shortfall">
          <h3>{wording.shortfall_text(dish, shortfall)}</h3>
          <Causes dish={dish} picks={Order.just(shortfall.option.id, shortfall.most + 1)}/>
        </div>
      }
      <ShowMore list={@list}/>
    </div>
  }
}

view Causes(dish: Dish, picks: Order) {
  live found = blame.causes(dish, picks)

  if @found is some(causes) {
    <p class="muted">
      if causes.size == 1 {
        "This rule is in the way:"
      } else {
        "Together, these rules are in the way:"
      }
    </p>
    <ul class="causes">
      // Each rule has a button of its own, so a double click can't switch off the next one too.
      for cause in causes key cause {
        <li>
          <span>{wording.cause_text(dish, cause)}</span>
          if cause is :clause(position) {
            <button
              class="link"
              aria-label="Switch off clause {position + 1}"
              on.click={workspace.change(:switch_clause(position, false))}
            >
              "Switch off"
            </button>
          }
        </li>
      }
    </ul>
  } else {
    <p class="muted">"Too many rules are involved to list them."</p>
  }
}

view TooTangled() {
  <h2><Icon name={icons.circle_help}/>"Too tangled to check in full"</h2>
  <p class="muted">"The search gave up rather than guess. Try fewer clauses or looser limits."</p>
}
