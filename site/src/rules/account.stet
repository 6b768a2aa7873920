// A contract as it's listed and saved, and how to recognize it in a backup or an earlier state.
import ./contract { Contract }
import ./old_data { first_random_id, sample_terms }

pub data Account {
  key id: Int,
  contract: Contract,
  is_sample: Bool = false,
  is_archived: Bool = false,
  former_id: Int? = none,  // The id that it began with, if a restore had to give it another.
}

pub fn Account.first_id(self) -> Int { @former_id else @id }

// Whether its first order came with the sample, which may have been given a real client since.
// Nobody issued that one.
fn Account.has_sample_order(self) -> Bool {
  @is_sample or (@first_id() == 1 and @contract.ledger.orders.first()?.terms == sample_terms)
}

// The one exception to the rules that keep orders, as the claims state it.
pub spec fn Account.is_sample_order(self, at: Size) -> Bool { @has_sample_order() and at == 0 }

// The same exception, as the code makes it. Returns the position where the issued orders begin.
pub fn Account.first_issued(self) -> Size {
  if @has_sample_order() { 1 } else { 0 }
}

// Whether any order has been issued on it, even a void one.
pub fn Account.has_orders(self) -> Bool { @contract.ledger.orders.size > @first_issued() }

// Whether this has every order that's been issued on the other, whatever its status here. So it
// needn't have the sample's.
pub fn Account.has_issued_orders_of(self, other: Account) -> Bool {
  claim result == every at, order in other.contract.ledger.orders {
    other.is_sample_order(at) or @contract.has_order(at, order)
  }

  for at, order in other.contract.ledger.orders {
    if at >= other.first_issued() and not @contract.has_order(at, order) { return false }
  }

  true
}

// Whether the two are one contract, as it was at different times or in different browsers.
pub fn Account.is_same_contract(self, other: Account) -> Bool {
  @first_id() == other.first_id() and (@first_id() >= first_random_id or @resembles(other))
}

// Whether the two have the same project and client, or some hours or an order in common.
pub fn Account.resembles(self, other: Account) -> Bool {
  (@contract.terms.project == other.contract.terms.project
      and @contract.terms.client == other.contract.terms.client)
    or @contract.ledger.entries.any((id, entry) => other.contract.ledger.has_entry(id, entry))
    or (@contract.ledger.orders.first() is some(order) and other.contract.has_order(0, order))
}
