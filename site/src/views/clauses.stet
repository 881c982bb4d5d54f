// The list of a dish's clauses.
import icons { Icon }
import ../rules/dish { Clause, Dish }
import ../rules/report { Report }
import ../wording
import ../workspace
import ./clause_editor { ClauseEditor }

type Editing = nothing | new_clause | clause(Size)

pub view Clauses(dish: Dish, findings: Report) {
  var editing = Editing.nothing
  live has_options = not dish.options().is_empty()
  live has_dashes = dish.options().any(option => not option.not_sold_with.is_empty())

  <section class="sheet" aria-label="Clauses" tabindex="-1">
    <header>
      <p class="muted">
        if not @has_options {
          "Clauses tie options to each other, so add some options under Choices first."
        } else if dish.clauses.is_empty() and @has_dashes {
          "There are no clauses yet, so only the dashes under Choices keep options apart."
        } else if dish.clauses.is_empty() {
          "There are no clauses yet, so anything goes with anything."
        } else {
          "Every order has to keep all the clauses that are switched on."
        }
      </p>
      <button disabled={not @has_options} on.click={@editing = :new_clause}>
        <Icon name={icons.plus}/>"Add clause"
      </button>
    </header>
    <ol>
      for at, clause in dish.clauses key at {
        <Row dish={dish} clause={clause} position={at} on.open={@editing = :clause(at)}/>
      }
    </ol>
  </section>
  if @editing != :nothing {
    position: Size? = if @editing is :clause(at) { at } else { none }
    <ClauseEditor
      dish={dish}
      findings={findings}
      position={position}
      on.close={@editing = :nothing}
    />
  }
}

view Row(dish: Dish, clause: Clause, position: Size, on.open) {
  live parts = wording.clause_parts(dish, clause)
  live number = position + 1

  fn remove() {
    workspace.change(:remove_clause(position))
    Window.focus("remove-clause-{@number}")
  }

  <li class="clause" class.off={not clause.is_on}>
    <input
      type="checkbox"
      role="switch"
      aria-label="Clause {@number} is on"
      checked={clause.is_on}
      on.change={workspace.change(:switch_clause(position, checked))}
    />
    <p>
      <strong>{@parts.0}</strong>
      " "
      <span
        class="verb"
        class.needs={clause.demand is :one_of(_)}
        class.bans={clause.demand is :none_of(_)}
      >
        {@parts.1}
      </span>
      " "
      <strong>{@parts.2}</strong>
    </p>
    <button
      class="ghost icon small"
      aria-label="Edit clause {@number}"
      data-tip="Edit"
      on.click={on.open()}
    >
      <Icon name={icons.pencil}/>
    </button>
    // The next clause moves up into this row. The key gives it a new button, and the page drops the
    // rest of a double click that lands on a new one.
    <button
      key={dish.clauses.size}
      id="remove-clause-{@number}"
      class="ghost icon small"
      aria-label="Remove clause {@number}"
      data-tip="Remove"
      on.click={remove()}
    >
      <Icon name={icons.x}/>
    </button>
  </li>
}
