// A change order, as the client sees it.
import ../history_text
import ../order_text { Filed }
import ../paper_text { Line }
import ./history { History }
import ./paper { Lines, Paper, Signatures }

// `line_buttons` is drawn under each line's amount.
pub view OrderPaper(filed: Filed, line_buttons: view(Line)) {
  order = filed.order

  <Paper
    title="Change order {filed.number}"
    seal={filed.status}
    is_accepted={order.status == :accepted}
    terms={order.terms}
    date={order.date}
  >
    <p>{order_text.opening(order)}</p>
    if filed.replaces is some(note) { <p class="replaces">{note}</p> }
    <Lines
      lines={order_text.lines(order)}
      total={order.total()}
      terms={order.terms}
      line_buttons={line_buttons}
    />
    <Signatures label="Accepted for {order.terms.client}"/>
    <h3>"The history behind these hours"</h3>
    for card in order.deliverables {
      <section>
        <h4>{card.title}</h4>
        <History title={card.title} rows={history_text.on_order(card, order)}/>
      </section>
    }
  </Paper>
}
