// A table of the cheapest order that has each option.
import fields
import extra/data_table { Search, Table, column }
import ../rules/dish { Dish }
import ../rules/money { reais }
import ../rules/order { OptionId, Order }
import ../rules/report { Report, Standing }
import ../wording
import ../workspace

data Line { id: OptionId, option: Text, group: Text, price: Int?, order: Text }
pub Line is fields.Fields

fn line_for(dish: Dish, standing: Standing) -> Line {
  option = standing.option
  Line {
    id: option.id,
    option: option.name,
    group: dish.groups.first_where(group => group.options.has(option))?.name else "",
    price: standing.answer.quote()?.price,
    order: match standing.answer {
      _ if option.is_sold_out => "Sold out"
      :cheapest(quote) => wording.order_text(dish, quote.order)
      :impossible => "Nobody can order this"
      :unsettled => "Too tangled to check"
    },
  }
}

pub view PriceCheck(dish: Dish, findings: Report) {
  live lines = findings.standings.map(standing => line_for(dish, standing))
  live dearest = @lines.filter_map(line => line.price).max() else 0
  live columns = [
    column("option", "Option", width: 170),
    column("group", "Group", width: 140),
    column("price", "From", width: 210, searchable: false),
    column("order", "Cheapest order", sortable: false, cell_class: "wrap"),
    data_table.actions_column("Try it", width: 64),
  ]
  live table = data_table.table(@lines, line => "{line.id}", @columns, is_paged: false)

  fn try_order(id: OptionId) {
    standing = findings.standings.first_where(found => found.option.id == id) else return
    if standing.answer is :cheapest(quote) { workspace.try_out(quote.order) }
  }

  <section class="sheet" aria-label="Price check">
    <header>
      <p class="muted">"The least that a customer can pay and still have each option."</p>
      <Search table={@table}/>
    </header>
    <Table table={@table} label="Cheapest orders" empty="This dish has no options yet.">
      view cell(line, field) {
        match field {
          "price" => if line.price is some(price) { <PriceBar price={price} dearest={@dearest}/> }
          "order" => <span class="order" class.danger={line.price is none}>{line.order}</span>
          "actions" => if line.price is not none {
            <button
              class="link"
              aria-label="Try {wording.option_name(dish, line.id)}"
              on.click={try_order(line.id)}
            >
              "Try"
            </button>
          }
          else => "{@table.cell_text(line, field)}"
        }
      }
    </Table>
  </section>
}

view PriceBar(price: Int, dearest: Int) {
  <span class="price">
    <span class="track">
      <span class="bar" style.width="{price * 100 / max(dearest, 1)}%"></span>
    </span>
    <span class="amount">{reais(price)}</span>
  </span>
}
