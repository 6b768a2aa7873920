// The screen with the draft change order.
import icons { Icon }
import widgets/toasts
import ../desk
import ../order_text
import ../rules/contract { Contract }
import ../rules/order { Order }
import ../words
import ./order_paper { OrderPaper }

action copy_text(text: Text) {
  skip if running

  if await Clipboard.write(text) {
    toasts.show("Copied, ready to paste into an email.")
  } else {
    toasts.show("This browser wouldn't copy it.", kind: :error)
  }
}

pub view OrdersScreen(contract: Contract) {
  live draft = contract.draft(desk.date)

  <div class="orders-screen">
    <div class="shown">
      <Draft draft={@draft} number={words.order_number(contract.ledger.orders.size)}/>
    </div>
  </div>
}

view Draft(draft: Order, number: Str) {
  if draft.entries.is_empty() {
    <div class="empty">
      <Icon name={icons.receipt_text}/>
      <h2>"Nothing to bill"</h2>
      <p>"Hours that you log on extra rounds, new scope or reopened approvals are drafted here."</p>
    </div>
  } else {
    <div class="toolbar"><ShareButtons order={draft} heading="Change order {number} (draft)"/></div>
    <OrderPaper order={draft} number={number} status="Draft"/>
  }
}

view ShareButtons(order: Order, heading: Str) {
  <button class="ghost" on.click={Window.print()}><Icon name={icons.printer}/>"Print"</button>
  <button class="ghost" on.click={copy_text(order_text.plain(order, heading))}>
    <Icon name={icons.clipboard_copy}/>"Copy as text"
  </button>
}
