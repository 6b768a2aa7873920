// The side of the change orders' screen.
import ../desk
import ../dialogs
import ../rules/contract { Contract }
import ../rules/figures
import ../rules/order { Order, Work }
import ../screens
import ../words

pub fn set_waived(work: Work, is_waived: Bool) {
  desk.change(contract => contract.set_waived(work, is_waived))
}

pub view OrderList(draft: Order, orders: [Order]) {
  <nav aria-label="Change orders">
    <Choice
      order={draft}
      title="Draft"
      status="Not yet billed"
      is_current={screens.chosen_order is none}
      on.choose={screens.choose_order(none)}
    />
    for at in reverse 0..orders.size {
      <Choice
        order={orders[at]}
        title={words.order_number(at)}
        status={orders[at].status.title}
        is_current={screens.chosen_order == at}
        on.choose={screens.choose_order(at)}
      />
    }
  </nav>
}

view Choice(order: Order, title: Str, status: Str, is_current: Bool, on.choose) {
  <button
    class="plain order"
    class.void={order.status == :void}
    aria-label="Show {title}"
    aria-current={if is_current { "true" }}
    on.click={on.choose()}
  >
    <strong>{title}</strong>
    <strong class="sum">{words.money(order.total(), order.terms)}</strong>
    <small class="state">{status}</small>
    <small>{words.hours(order.hours())}</small>
  </button>
}

// The extra work that the draft leaves out.
pub view Reminders(contract: Contract) {
  live unlogged = figures.unlogged(contract)
  live waived = figures.waived(contract)

  if not @unlogged.is_empty() {
    <section class="unlogged billable">
      <h2>"Extra, but no hours yet"</h2>
      for work in @unlogged key work {
        <p>
          <Described work={work} contract={contract}/>
          <button class="small" on.click={dialogs.open_card(work.deliverable)}>"Add hours"</button>
        </p>
      }
    </section>
  }
  if not @waived.is_empty() {
    <section class="waived absorbed">
      <h2>"Waived as goodwill"</h2>
      for work, hours in @waived {
        <p>
          <Described work={work} contract={contract}/>
          <button class="small" on.click={set_waived(work, false)}>
            "Bill {words.hours(hours)}"
          </button>
        </p>
      }
    </section>
  }
}

view Described(work: Work, contract: Contract) {
  card = contract.deliverable(work.deliverable) else return

  <span>
    <strong>{card.title}</strong><small>{words.work(card, work.request, contract.terms)}</small>
  </span>
}
