// Why a change wasn't made. Whatever is refused leaves everything as it was.
pub table Refusal     | reason: Str {
  gone                | "That's no longer on the board."
  moved               | "That card isn't where it was, so nothing was changed."
  outdated            | "Another tab has changed that since you opened this, so nothing was changed here. Open it again to see how it stands."
  already_signed      | "That stage has already been signed off."
  already_billed      | "Those hours are already on a change order."
  void                | "That change order is void."
  would_unbill        | "That would make hours on a change order no longer billable. Void the order first."
  currency_is_set     | "The currency can't change once a change order has been issued."
  currency_is_quoted  | "The currency can't change while an estimate is Sent or Agreed."
  has_estimate        | "It has an estimate, so it has to stay on the record."
  has_hours           | "It has logged hours, so it has to stay on the record."
  has_orders          | "It has a change order, so it has to stay on the record. Archive it instead."
  draft_changed       | "The draft has changed since you read it. Read it again before you issue it."
  more_orders         | "Another change order has been issued since you were asked, so nothing was changed."
  not_saved           | "This browser couldn't save that, so no change order was issued, voided or restored. If another tab has saved since, reload this one."
  nothing_to_estimate | "Give hours for at least one request."
  not_billable        | "Only a billable request can be estimated."
  awaits_answer       | "That request is already on an estimate that awaits an answer. Record the answer, or withdraw it, first."
  below_billed        | "A figure can't be below the hours that are already billed on its request."
  below_amount        | "An estimate can't be for less than the amount that's already billed on its request."
  nothing_to_bill     | "There are no extra hours to bill."
}
