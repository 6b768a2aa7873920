// The screen with the draft change order, those that have been issued, and the estimates.
import icons { Icon }
import widgets/dialog
import widgets/toasts
import ../desk
import ../estimate_text
import ../order_text { Filed }
import ../rules/contract { Contract }
import ../rules/estimate { Estimate }
import ../rules/figures
import ../rules/order { Order, Status }
import ../screens
import ../words
import ./estimate_answer { AnswerButtons }
import ./estimate_paper { EstimatePaper }
import ./order_list { EstimateList, OrderList, Reminders }
import ./order_paper { OrderPaper }
import ./waivers { set_waived }

pub view OrdersScreen(contract: Contract) {
  live ledger = contract.ledger
  live draft = order_text.file(contract.draft(desk.date), @ledger.orders.size, @ledger)

  <div class="orders-screen">
    <aside>
      <OrderList draft={@draft.order} orders={@ledger.orders}/>
      if not @ledger.estimates.is_empty() { <EstimateList estimates={@ledger.estimates}/> }
      <Reminders contract={contract}/>
    </aside>
    <div class="shown">
      if screens.paper is :order(position) and @ledger.orders.get(position) is some(order) {
        <Issued
          key={position}
          filed={order_text.file(order, position, @ledger)}
          position={position}
        />
      } else if screens.paper is :estimate(position)
          and @ledger.estimates.get(position) is some(estimate) {
        <Quoted key={position} estimate={estimate} position={position}/>
      } else if @draft.order.entries.is_empty() {
        <div class="empty">
          <Icon name={icons.receipt_text}/>
          <h2>"Nothing to bill"</h2>
          <p>
            "Hours that you log on extra rounds, new scope or reopened approvals are drafted here."
            if not figures.held(contract).is_empty() {
              " Held hours come once the client agrees to them."
            }
          </p>
        </div>
      } else {
        <Draft filed={@draft} on.issue={issue()}/>
      }
    </div>
  </div>

  action issue() {
    skip if running

    (seen, position) = (copy @draft, @ledger.orders.size)
    total = words.money(seen.order.total(), seen.order.terms)
    is_sure = await dialog.confirm(
      "Issue {seen.number} for {total}?",
      detail: "Its hours are locked to it, and can't be billed again. You can void it later, but not undo it.",
      accept: "Issue it",
    )

    if is_sure and desk.change(it => it.issue(seen.order)) {
      screens.choose_paper(:order(position))
    }
  }
}

view Draft(filed: Filed, on.issue) {
  <div class="toolbar">
    <ShareButtons on.copy={copy_text(order_text.plain(filed))}/>
    <button class="primary" on.click={on.issue()}>"Issue {filed.number}"</button>
  </div>
  <OrderPaper filed={filed}>
    view line_buttons(line) {
      <button
        class="link waive"
        aria-label="Waive: {line.change}"
        on.click={set_waived(line.work, true)}
      >
        "Waive"
      </button>
    }
  </OrderPaper>
}

fn mark(position: Size, seen: Order, status: Status) {
  desk.change(contract => contract.mark(position, seen, status))
}

view Issued(filed: Filed, position: Size) {
  action void() {
    skip if running

    (at, seen) = (position, copy filed.order)
    is_sure = await dialog.confirm(
      "Void {filed.number}?",
      detail: "Its hours go back into the draft, as far as any estimate allows. Tell the client that it's withdrawn, and credit anything they've paid on it. This can't be undone.",
      accept: "Void it",
      is_destructive: true,
    )

    if is_sure { mark(at, seen, :void) }
  }

  <div class="toolbar">
    <ShareButtons on.copy={copy_text(order_text.plain(filed))}/>
    if filed.order.status != :void { <button on.click={void()}>"Void"</button> }
    if filed.order.status == :issued {
      <button class="primary" on.click={mark(position, filed.order, :accepted)}>
        "Mark as accepted"
      </button>
    }
  </div>
  <OrderPaper filed={filed}/>
}

view Quoted(estimate: Estimate, position: Size) {
  <div class="toolbar">
    <ShareButtons on.copy={copy_text(estimate_text.plain(estimate, position))}/>
    if estimate.outcome == :sent { <AnswerButtons estimate={estimate} position={position}/> }
  </div>
  <EstimatePaper estimate={estimate} position={position}/>
}

action copy_text(text: Text) {
  skip if running

  if await Clipboard.write(text) {
    toasts.show("Copied, ready to paste into an email.")
  } else {
    toasts.show("This browser wouldn't copy it.", kind: :error)
  }
}

view ShareButtons(on.copy) {
  <button class="ghost" on.click={Window.print()}><Icon name={icons.printer}/>"Print"</button>
  <button class="ghost copy" on.click={on.copy()}>
    <Icon name={icons.clipboard_copy}/>"Copy as text"
  </button>
}
