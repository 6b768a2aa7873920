// A change order, as the client sees it.
import locale
import extra/data_table
import ../order_text { Filed, Line }
import ../rules/order { Order }
import ../words
import ./history { History }

// `line_buttons` is drawn under each line's amount.
pub view OrderPaper(filed: Filed, line_buttons: view(Line)) {
  order = filed.order

  <article class="paper" aria-label="Change order {filed.number}">
    <header>
      <hgroup>
        <p class="agency">{order.terms.agency}</p>
        <h2>"Change order {filed.number}"</h2>
      </hgroup>
      <span class="seal" class.accepted={order.status == :accepted}>{filed.status}</span>
    </header>
    <dl>
      <div><dt>"Client"</dt><dd>{order.terms.client}</dd></div>
      <div><dt>"Project"</dt><dd>{order.terms.project}</dd></div>
      <div><dt>"Date"</dt><dd>{locale.date(order.date, :long)}</dd></div>
    </dl>
    <p>{order_text.opening(order)}</p>
    if filed.replaces is some(note) { <p class="replaces">{note}</p> }
    <Lines order={order} line_buttons={line_buttons}/>
    <p class="total">
      <span>"Total for {words.hours(order.hours())}"</span>
      <strong>{words.money(order.total(), order.terms)}</strong>
    </p>
    <div class="signatures">
      <p>"Accepted for {order.terms.client}"</p>
      <p>"Date"</p>
    </div>
    <h3>"The history behind these hours"</h3>
    for card in order.deliverables {
      <section>
        <h4>{card.title}</h4>
        <History card={card} terms={order.terms}/>
      </section>
    }
  </article>
}

view Lines(order: Order, line_buttons: view(Line)) {
  live columns = [
    data_table.column("change", "Change", sortable: false, cell_class: "wrap"),
    data_table.column("hours", "Hours", sortable: false, width: 100),
    data_table.column("amount", "Amount", sortable: false, width: 140),
  ]
  live table = data_table.table(
    order_text.lines(order),
    line => "{line.work.deliverable}-{line.work.request else -1}",
    @columns,
    is_paged: false,
  )

  <data_table.Table table={@table} label="Extra work" class="lines">
    view cell(line, field) {
      match field {
        "change" => <div class="change">
          <strong>"{line.deliverable}: {line.change}"</strong>
          <span class="reason">{line.reason}</span>
          if not line.agreed.is_empty() { <span class="agreed">{line.agreed}</span> }
          for at, entry in line.logged key at { <small>{entry}</small> }
        </div>
        "hours" => <span class="line-hours">{words.hours(line.hours)}</span>
        else => <div class="charge">
          <span class="amount">{words.money(line.amount, order.terms)}</span>
          line_buttons(line)
        </div>
      }
    }
  </data_table.Table>
}
