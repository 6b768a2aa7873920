// All that the page saves.
import json { Json }
import ./contract { Contract }
import ./order { Order }
import ./refusal { Refusal }
import ./terms { Terms }

pub data Account { key id: Int, contract: Contract, is_sample: Bool = false }

pub type Agency { pub readonly accounts: List<Account> }
  // No other change drops or rewrites an order, or brings back a void one.
  claim every method except [delete] { @keeps_orders_of(old self) }

pub Agency is Json

pub fn Agency.new(accounts: List<Account> = []) -> Agency { Agency { accounts } }

pub fn Agency.keeps_orders_of(self, other: Agency) -> Bool {
  other.accounts.all(
    was => was.contract.ledger.orders.is_empty()
      or @accounts.any(it => it.id == was.id and it.contract.keeps_orders_of(was.contract))
  )
}

pub fn Agency.add(edit self, terms: Terms) {
  id = (@accounts.map(it => it.id).max() else 0) + 1
  @accounts.push(Account { id, contract: Contract(terms) })
}

pub fn Agency.change(edit self, id: Int, make_change: fn(edit Contract) fails Refusal) {
  at = @accounts.find_where(it => it.id == id) else fail Refusal.gone

  // A change may have several parts, so it's made on a copy in case a later one is refused.
  var contract = copy @accounts[at].contract
  make_change(edit contract)

  // Someone who gives the sample a client of their own has made it a real contract.
  if contract.terms.client != @accounts[at].contract.terms.client {
    @accounts[at].is_sample = false
  }

  @accounts[at].contract = contract
}

pub fn Agency.delete(edit self, id: Int) {
  claim identical(@accounts, (old @accounts).filter(it => it.id != id))

  @accounts.retain(it => it.id != id)
}

// Counts the change orders that stand here but not in `other`. If that took this one's place, their
// hours could be billed again.
pub fn Agency.orders_missing_from(self, other: Agency) -> Int {
  kept =
    other.accounts.flat_map(it => it.contract.ledger.orders.filter(order => order.status != :void))
  @accounts
    .filter(it => not it.is_sample)
    .sum(
      it => it.contract.ledger.orders.count(
        order => order.status != :void
          and not kept.any(same => Order { ..same, status: order.status } == order)
      )
    )
}
