// The side of the change orders' screen.
import ../dialogs
import ../rules/contract { Contract }
import ../rules/estimate { Estimate }
import ../rules/figures
import ../rules/order { Order, Work }
import ../rules/terms { Hours }
import ../screens { Paper }
import ../words
import ./waivers { WaiveHeld, set_waived }

pub view OrderList(draft: Order, orders: [Order]) {
  <nav aria-label="Change orders">
    <OrderChoice order={draft} paper={:draft} title="Draft" status="Not yet billed"/>
    for at in reverse 0..orders.size {
      <OrderChoice
        order={orders[at]}
        paper={:order(at)}
        title={words.order_number(at)}
        status={orders[at].status.title}
      />
    }
  </nav>
}

view OrderChoice(order: Order, paper: Paper, title: Str, status: Str) {
  <Choice
    class="order"
    class.void={order.status == :void}
    paper={paper}
    title={title}
    status={status}
    sum={words.money(order.total(), order.terms)}
    hours={order.hours()}
  />
}

pub view EstimateList(estimates: [Estimate]) {
  <nav aria-label="Estimates">
    <h2>"Estimates"</h2>
    for at in reverse 0..estimates.size {
      estimate = estimates[at]
      <Choice
        class="estimate"
        class.void={not estimate.stands()}
        paper={:estimate(at)}
        title={words.estimate_number(at)}
        status="{words.outcome_title(estimate.outcome)} · {estimate.card.title}"
        sum={words.money(estimate.total(), estimate.terms)}
        hours={estimate.total_hours()}
      />
    }
  </nav>
}

view Choice(paper: Paper, title: Str, status: Str, sum: Str, hours: Hours, ...button) {
  <button
    class="plain filed"
    aria-label="Show {title}"
    aria-current={if screens.paper == paper { "true" }}
    on.click={screens.choose_paper(paper)}
    ...
  >
    <strong>{title}</strong>
    <strong class="sum">{sum}</strong>
    <small class="state">{status}</small>
    <small>{words.hours(hours)}</small>
  </button>
}

// The extra work that the draft leaves out.
pub view Reminders(contract: Contract) {
  live unlogged = figures.unlogged(contract)
  live held = figures.held(contract)
  live waived = figures.waived(contract)

  if not @held.is_empty() {
    <section class="held">
      <h2>"Held until the client agrees"</h2>
      for work, hours in @held {
        card = contract.deliverable(work.deliverable) else continue
        <p>
          <Described work={work} contract={contract}/>
          <b>{words.hours(hours)}</b>
          <WaiveHeld work={work} label={words.work(card, work.request, contract.terms)}/>
        </p>
      }
    </section>
  }
  if not @unlogged.is_empty() {
    <section class="unlogged billable">
      <h2>"Extra, but no hours yet"</h2>
      for work in @unlogged key work {
        <p>
          <Described work={work} contract={contract}/>
          <button class="small" on.click={dialogs.open_card(work.deliverable)}>"Add hours"</button>
        </p>
      }
    </section>
  }
  if not @waived.is_empty() {
    <section class="waived absorbed">
      <h2>"Waived as goodwill"</h2>
      for work, hours in @waived {
        <p>
          <Described work={work} contract={contract}/>
          <button class="small" on.click={set_waived(work, false)}>
            // With an estimate, they may be held and not billed.
            if contract.ledger.agreed_hours(work) is none { "Bill " } else { "Take back " }
            {words.hours(hours)}
          </button>
        </p>
      }
    </section>
  }
}

view Described(work: Work, contract: Contract) {
  card = contract.deliverable(work.deliverable) else return

  <span>
    <strong>{card.title}</strong><small>{words.work(card, work.request, contract.terms)}</small>
  </span>
}
