// The receipt for a trial order, which shows how each group's charge came about.
import widgets/dialog
import ../rules/money { amount, reais }
import ../rules/receipt { Receipt, Section }
import ../wording

pub view Ticket(name: Str, receipt: Receipt, on.close) {
  <dialog.Dialog class="ticket" aria-label="Receipt" on.close={on.close()}>
    <h2>{name}</h2>
    <p class="muted">"A trial order. Nothing is sent to the kitchen."</p>
    if receipt.base_price > 0 {
      <div class="part">
        <p class="line charge">
          <span>"Base price"</span><span>{amount(receipt.base_price)}</span>
        </p>
      </div>
    }
    for at, section in receipt.sections key at {
      if not section.items.is_empty() { <Part section={section}/> }
    }
    <p class="line total"><span>"Total"</span><span>{reais(receipt.total)}</span></p>
    <button class="primary" on.click={on.close()}>"Close"</button>
  </dialog.Dialog>
}

view Part(section: Section) {
  live remark = wording.pricing_text(section.pricing)

  <div class="part">
    <p class="line charge"><span>{section.name}</span><span>{amount(section.charge)}</span></p>
    for at, line in section.lines() key at {
      price = amount(line.portions * line.item.price)
      <p class="line item">
        <span>{wording.portions_text(line.item.name, line.portions)}</span>
        if line.item.is_waived { <s>{price}</s> } else { <span>{price}</span> }
      </p>
    }
    if not @remark.is_empty() { <p class="remark">{@remark}</p> }
  </div>
}
