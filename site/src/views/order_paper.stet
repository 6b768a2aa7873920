// A change order or an estimate, as the client sees it.
import locale
import time { Date }
import extra/data_table
import ../estimate_text
import ../history_text
import ../order_text { Filed, Line }
import ../rules/estimate { Estimate }
import ../rules/terms { Money, Terms }
import ../words
import ./history { History }

// `line_buttons` is drawn under each line's amount.
pub view OrderPaper(filed: Filed, line_buttons: view(Line)) {
  order = filed.order

  <Paper
    title="Change order {filed.number}"
    seal={filed.status}
    is_accepted={order.status == :accepted}
    terms={order.terms}
    date={order.date}
  >
    <p>{order_text.opening(order)}</p>
    if filed.replaces is some(note) { <p class="replaces">{note}</p> }
    <Lines
      lines={order_text.lines(order)}
      total={order.total()}
      terms={order.terms}
      line_buttons={line_buttons}
    />
    <div class="signatures">
      <p>"Accepted for {order.terms.client}"</p>
      <p>"Date"</p>
    </div>
    <h3>"The history behind these hours"</h3>
    for card in order.deliverables {
      <section>
        <h4>{card.title}</h4>
        <History title={card.title} rows={history_text.on_order(card, order)}/>
      </section>
    }
  </Paper>
}

pub view EstimatePaper(estimate: Estimate, position: Size) {
  <Paper
    title="Estimate {words.estimate_number(position)}"
    seal={words.outcome_title(estimate.outcome)}
    is_accepted={estimate.outcome is :agreed(_)}
    terms={estimate.terms}
    date={estimate.date}
  >
    <p>{estimate_text.opening(estimate)}</p>
    <Lines lines={estimate_text.lines(estimate)} total={estimate.total()} terms={estimate.terms}/>
    if estimate.outcome is :agreed(consent) {
      <p class="consent">"{words.consent(consent)}."</p>
    } else if estimate.outcome == :sent {
      <div class="signatures">
        <p>"Agreed for {estimate.terms.client}"</p>
        <p>"Date"</p>
      </div>
    }
  </Paper>
}

view Paper(title: Str, seal: Str, is_accepted: Bool, terms: Terms, date: Date, children: view()) {
  <article class="paper" aria-label={title}>
    <header>
      <hgroup>
        <p class="agency">{terms.agency}</p>
        <h2>{title}</h2>
      </hgroup>
      <span class="seal" class.accepted={is_accepted}>{seal}</span>
    </header>
    <dl>
      <div><dt>"Client"</dt><dd>{terms.client}</dd></div>
      <div><dt>"Project"</dt><dd>{terms.project}</dd></div>
      <div><dt>"Date"</dt><dd>{locale.date(date, :long)}</dd></div>
    </dl>
    children()
  </article>
}

view Lines(lines: List<Line>, total: Money, terms: Terms, line_buttons: view(Line)) {
  live columns = [
    data_table.column("change", "Change", sortable: false, cell_class: "wrap"),
    data_table.column("hours", "Hours", sortable: false, width: 100),
    data_table.column("amount", "Amount", sortable: false, width: 140),
  ]
  live table = data_table.table(
    lines,
    line => "{line.work.deliverable}-{line.work.request else -1}",
    @columns,
    is_paged: false,
  )

  <data_table.Table table={@table} label="Extra work" class="lines">
    view cell(line, field) {
      match field {
        "change" => <div class="change">
          <strong>"{line.deliverable}: {line.change}"</strong>
          <span class="reason">{line.reason}</span>
          if not line.agreed.is_empty() { <span class="agreed">{line.agreed}</span> }
          if not line.limited.is_empty() { <span class="limited">{line.limited}</span> }
          for at, entry in line.logged key at { <small>{entry}</small> }
        </div>
        "hours" => <span class="line-hours">{words.hours(line.hours)}</span>
        else => <div class="charge">
          <span class="amount">{words.money(line.amount, terms)}</span>
          line_buttons(line)
        </div>
      }
    }
  </data_table.Table>
  <p class="total">
    <span>"Total for {words.hours(lines.sum(line => line.hours))}"</span>
    <strong>{words.money(total, terms)}</strong>
  </p>
}
