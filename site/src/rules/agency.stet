// All that the page saves.
import json { Json }
import ./contract { Contract }
import ./order { Order, Status }
import ./refusal { Refusal }
import ./terms { Terms }

pub data Account {
  key id: Int,
  contract: Contract,
  is_sample: Bool = false,
  is_archived: Bool = false,
}

// Whether any order has been issued on it, even a void one. Nobody issued the sample's first.
pub fn Account.has_orders(self) -> Bool {
  @contract.ledger.orders.size > if @is_sample { 1 } else { 0 }
}

pub type Agency { pub readonly accounts: List<Account> }
  claim have_their_own_ids(@accounts)
  // No order that you've issued is ever lost or rewritten, by any change at all.
  claim every method { (old self).is_covered_by(self) }
  // No other change drops or rewrites an order, or brings back a void one.
  claim every method except [delete, replace, restore] { @keeps_orders_of(old self) }

pub Agency is Json

fn have_their_own_ids(accounts: [Account]) -> Bool {
  claim result == accounts.all_distinct(it => it.id)

  for at, account in accounts {
    if accounts[..at].any(it => it.id == account.id) { return false }
  }

  true
}

pub fn Agency.new(accounts: List<Account> = []) -> Agency {
  require have_their_own_ids(accounts)

  Agency { accounts }
}

pub fn Agency.keeps_orders_of(self, other: Agency) -> Bool {
  other.accounts.all(
    was => was.contract.ledger.orders.is_empty()
      or @accounts.any(it => it.id == was.id and it.contract.keeps_orders_of(was.contract))
  )
}

pub fn Agency.add(edit self, terms: Terms) {
  id = (@accounts.map(it => it.id).max() else 0) + 1
  @accounts.push(Account { id, contract: Contract(terms) })
}

pub fn Agency.change(edit self, id: Int, make_change: fn(edit Contract) fails Refusal) {
  claim every at, was in old @accounts {
    if was.is_archived { @accounts[at] == was }
  }

  at = @accounts.find_where(it => it.id == id) else fail Refusal.gone
  if @accounts[at].is_archived { fail Refusal.outdated }

  // A change may have several parts, so it's made on a copy in case a later one is refused.
  var contract = copy @accounts[at].contract
  make_change(edit contract)

  // Someone who gives the sample a client of their own has made it a real contract.
  if contract.terms.client != @accounts[at].contract.terms.client {
    @accounts[at].is_sample = false
  }

  @accounts[at].contract = contract
}

pub fn Agency.set_archived(edit self, id: Int, is_archived: Bool) {
  claim succeeds == (old @accounts).any(it => it.id == id)
  claim @accounts.size == old @accounts.size
  claim every at, was in old @accounts {
    @accounts[at] == if was.id == id { Account { ..was, is_archived } } else { was }
  }

  at = @accounts.find_where(it => it.id == id) else fail Refusal.gone
  @accounts[at].is_archived = is_archived
}

// Deletes the contract that someone was asked about, unless it has orders or has changed since.
pub fn Agency.delete(edit self, seen: Account) {
  claim succeeds == ((old @accounts).has(seen) and not seen.has_orders())
  claim if fails {
    identical(self, old self)
  } else {
    identical(@accounts, (old @accounts).filter(it => it.id != seen.id))
  }

  if not @accounts.has(seen) { fail Refusal.outdated }
  if seen.has_orders() { fail Refusal.has_orders }
  @accounts.retain(it => it.id != seen.id)
}

fn Agency.has_order(self, id: Int, position: Size, order: Order) -> Bool {
  @accounts.any(it => it.id == id and it.contract.has_order(position, order))
}

fn Agency.has_voided(self, id: Int, position: Size, order: Order) -> Bool {
  @accounts.any(
    it => it.id == id
      and it.contract.has_order(position, order)
      and it.contract.ledger.orders[position].status == :void
  )
}

// Whether the other has every order that's been issued here. Nobody issued the sample's first.
spec fn Agency.is_covered_by(self, other: Agency) -> Bool {
  every account in @accounts {
    every at, order in account.contract.ledger.orders {
      (account.is_sample and at == 0) or other.has_order(account.id, at, order)
    }
  }
}

// Counts the change orders that were issued here but aren't in `other`. If that took this one's
// place, their hours could be billed again.
pub fn Agency.orders_missing_from(self, other: Agency) -> Size {
  claim (result == 0) == @is_covered_by(other)

  var missing: Size = 0
  for account in @accounts {
    for at, order in account.contract.ledger.orders {
      if account.is_sample and at == 0 { continue }
      if not other.has_order(account.id, at, order) { missing += 1 }
    }
  }

  missing
}

// Puts a backup, or a step of Undo or Redo, in this one's place. What's void here stays void.
// `may_forget` is how many orders someone has agreed to lose.
pub fn Agency.replace(edit self, other: Agency, may_forget: Size) {
  claim if fails {
    identical(self, old self)
  } else {
    (old self).orders_missing_from(other) <= may_forget
  }

  claim if succeeds and may_forget == 0 { (old self).is_covered_by(self) }
  claim if succeeds {
    @accounts.size == other.accounts.size
      and every at, account in @accounts { is_with_voids(account, other.accounts[at], old self) }
  }

  if @orders_missing_from(other) > may_forget { fail Refusal.more_orders }
  var accounts = List<Account>()
  for account in other.accounts { accounts.push(with_voids(account, self)) }
  @accounts = accounts
  prove every account in old @accounts {
    every at, order in account.contract.ledger.orders {
      if other.has_order(account.id, at, order) { @has_order(account.id, at, order) }
    }
  } by {
    voids_lose_no_order(self, other, old self, account.id, at, order)
  }
}

// Puts a backup in this one's place, but for each contract whose hours it would unbill.
// `may_lack` is how many orders someone has been told that it lacks.
pub fn Agency.restore(edit self, backup: Agency, may_lack: Size) {
  // No order is lost while its hours are left behind to be billed again.
  claim if succeeds {
    every was in old @accounts {
      every now in @accounts {
        now.id != was.id or not now.contract.could_repeat_an_order_of(was.contract)
      }
    }
  }

  claim if succeeds {
    @accounts.size == backup.accounts.size
      and every at, now in @accounts { is_restored(now, backup.accounts[at], old self) }
  }

  claim if fails {
    identical(self, old self)
  } else {
    (old self).orders_missing_from(backup) <= may_lack
  }

  if @orders_missing_from(backup) > may_lack { fail Refusal.more_orders }
  self = @after_restoring(backup)
}

// Whether `now` is the backup's contract, or else the one that was here, which has more orders.
spec fn is_restored(now: Account, saved: Account, here: Agency) -> Bool {
  is_with_voids(now, saved, here)
    or (now.id == saved.id and here.accounts.has(now) and lacks_an_order(saved, now))
}

spec fn lacks_an_order(account: Account, other: Account) -> Bool {
  any at, order in other.contract.ledger.orders { not account.contract.has_order(at, order) }
}

pub fn Agency.after_restoring(self, backup: Agency) -> Agency {
  var accounts = List<Account>()
  for count, account in backup.accounts {
    invariant accounts.size == count
    invariant every at, now in accounts {
      is_restored(now, backup.accounts[at], self) and every was in @accounts {
        now.id != was.id or not now.contract.could_repeat_an_order_of(was.contract)
      }
    }

    accounts.push(@restored_account(account))
  }

  Agency { accounts }
}

fn Agency.restored_account(self, saved: Account) -> Account {
  claim if succeeds {
    is_restored(result, saved, self) and every was in @accounts {
      result.id != was.id or not result.contract.could_repeat_an_order_of(was.contract)
    }
  }

  // The voids come first, since they can free hours that a later order here has billed.
  restored = with_voids(saved, self)
  own = @accounts.first_where(it => it.id == saved.id) else return restored
  prove every at, order in own.contract.ledger.orders {
    if saved.contract.has_order(at, order) { restored.contract.has_order(at, order) }
  }

  if own.contract.has_billed_past(restored.contract) { own } else { restored }
}

proof fn voids_lose_no_order(
  now: Agency,
  was: Agency,
  voider: Agency,
  id: Int,
  position: Size,
  order: Order,
) {
  require now.accounts.size == was.accounts.size
  require every at, account in now.accounts { is_with_voids(account, was.accounts[at], voider) }
  claim if was.has_order(id, position, order) { now.has_order(id, position, order) }

  if was.accounts.find_where(it => it.id == id and it.contract.has_order(position, order))
      is some(at) {
    prove now.accounts[at].contract.has_order(
      position,
      was.accounts[at].contract.ledger.orders[position],
    )
    prove now.accounts[at].contract.has_order(position, order)
  }
}

// Whether `now` is just `was`, but with each order void that `agency` has voided.
spec fn is_with_voids(now: Account, was: Account, agency: Agency) -> Bool {
  now == Account { ..was, contract: now.contract }
    and now.contract.differs_only_in_statuses(was.contract)
    and every at, order in was.contract.ledger.orders {
      now.contract.ledger.orders[at].status
        == if agency.has_voided(was.id, at, order) { Status.void } else { order.status }
    }
}

fn with_voids(account: Account, agency: Agency) -> Account {
  claim if succeeds { is_with_voids(result, account, agency) }

  var contract = copy account.contract
  for at, order in account.contract.ledger.orders {
    invariant contract.differs_only_in_statuses(account.contract)
    invariant every position, was in account.contract.ledger.orders {
      contract.ledger.orders[position].status
        == if position < at and agency.has_voided(account.id, position, was) {
          Status.void
        } else {
          was.status
        }
    }

    if order.status != :void and agency.has_voided(account.id, at, order) {
      contract.set_status(at, :void)
    }
  }

  Account { ..account, contract }
}
