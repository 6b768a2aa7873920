// The list of contracts, which is all that the page saves.
import json { Json }
import ./account { Account }
import ./contract { Contract }
import ./order { Order, Status }
import ./refusal { Refusal }
import ./terms { Terms }

part restoring, restoring_proofs

pub type Agency { pub readonly accounts: List<Account> }
  claim have_their_own_ids(@accounts)
  // No order that you've issued is ever lost or rewritten, by any change at all.
  claim every method { @spec_has_issued_orders_of(old self) }
  // No other change brings back a void order, or drops even the sample's.
  claim every method except [delete, replace, restore] { @has_all_orders_and_voids_of(old self) }

pub Agency is Json

fn have_their_own_ids(accounts: [Account]) -> Bool {
  claim result == accounts.all_distinct(it => it.id)

  for at, account in accounts {
    if accounts[..at].any(it => it.id == account.id) { return false }
  }

  true
}

pub fn Agency.new(accounts: List<Account> = []) -> Agency {
  require have_their_own_ids(accounts)

  Agency { accounts }
}

// The id has to be drawn at random, so that no other browser gives it to another contract.
pub fn Agency.add(edit self, id: Int, terms: Terms) {
  if @accounts.any(it => it.id == id) { fail Refusal.outdated }
  @accounts.push(Account { id, contract: Contract(terms) })
}

pub fn Agency.change(edit self, id: Int, make_change: fn(edit Contract) fails Refusal) {
  claim every at, was in old @accounts {
    if was.is_archived { @accounts[at] == was }
  }

  at = @accounts.find_where(it => it.id == id) else fail Refusal.gone
  if @accounts[at].is_archived { fail Refusal.outdated }

  // A change may have several parts, so it's made on a copy in case a later one is refused.
  var contract = copy @accounts[at].contract
  make_change(edit contract)

  // Someone who gives the sample a client of their own has made it a real contract.
  if contract.terms.client != @accounts[at].contract.terms.client {
    @accounts[at].is_sample = false
  }

  @accounts[at].contract = contract
}

pub fn Agency.set_archived(edit self, id: Int, is_archived: Bool) {
  claim succeeds == (old @accounts).any(it => it.id == id)
  claim @accounts.size == old @accounts.size
  claim every at, was in old @accounts {
    @accounts[at] == if was.id == id { Account { ..was, is_archived } } else { was }
  }

  at = @accounts.find_where(it => it.id == id) else fail Refusal.gone
  @accounts[at].is_archived = is_archived
}

// Deletes the contract that someone was asked about, unless it has orders or has changed since.
pub fn Agency.delete(edit self, seen: Account) {
  claim succeeds == ((old @accounts).has(seen) and not seen.has_orders())
  claim if fails {
    identical(self, old self)
  } else {
    identical(@accounts, (old @accounts).filter(it => it.id != seen.id))
  }

  if not @accounts.has(seen) { fail Refusal.outdated }
  if seen.has_orders() { fail Refusal.has_orders }
  @accounts.retain(it => it.id != seen.id)
}

fn Agency.has_order(self, first_id: Int, position: Size, order: Order) -> Bool {
  @accounts.any(it => it.first_id() == first_id and it.contract.has_order(position, order))
}

spec fn Agency.spec_has_issued_orders_of(self, other: Agency) -> Bool {
  every account in other.accounts {
    every at, order in account.contract.ledger.orders {
      account.is_sample_order(at) or @has_order(account.first_id(), at, order)
    }
  }
}

// Whether this has every order that's been issued in the other. A void one needn't be void here,
// and the sample's needn't be here at all.
pub fn Agency.has_issued_orders_of(self, other: Agency) -> Bool {
  claim result == @spec_has_issued_orders_of(other)

  for account in other.accounts {
    for at, order in account.contract.ledger.orders {
      if at < account.first_issued() { continue }
      if not @has_order(account.first_id(), at, order) { return false }
    }
  }

  true
}

// The stricter test: this has even the sample's order, and what's void in the other is void here.
pub fn Agency.has_all_orders_and_voids_of(self, other: Agency) -> Bool {
  other.accounts.all(
    was => was.contract.ledger.orders.is_empty()
      or @accounts.any(
        it => it.first_id() == was.first_id()
          and it.contract.has_all_orders_and_voids_of(was.contract)
      )
  )
}
