// All that the page saves.
import json { Json }
import ./contract { Contract }
import ./old_data { first_random_id, sample_terms }
import ./order { Entry, Order, Status }
import ./refusal { Refusal }
import ./terms { Terms }

pub data Account {
  key id: Int,
  contract: Contract,
  is_sample: Bool = false,
  is_archived: Bool = false,
  former_id: Int? = none,  // The id that it began with, if a restore had to give it another.
}

fn Account.first_id(self) -> Int { @former_id else @id }

// Whether its first order came with the sample, which may have been given a real client since.
// Nobody issued that one.
fn Account.has_sample_order(self) -> Bool {
  @is_sample or (@first_id() == 1 and @contract.ledger.orders.first()?.terms == sample_terms)
}

// Whether any order has been issued on it, even a void one.
pub fn Account.has_orders(self) -> Bool {
  @contract.ledger.orders.size > if @has_sample_order() { 1 } else { 0 }
}

// Whether this has every order that's been issued on the other.
fn Account.has_orders_of(self, other: Account) -> Bool {
  claim result == every at, order in other.contract.ledger.orders {
    (other.has_sample_order() and at == 0) or @contract.has_order(at, order)
  }

  for at, order in other.contract.ledger.orders {
    if not (other.has_sample_order() and at == 0) and not @contract.has_order(at, order) {
      return false
    }
  }

  true
}

// Whether the two are one contract, as it was at different times or in different browsers.
fn Account.is_same_contract(self, other: Account) -> Bool {
  @first_id() == other.first_id()
    and (@first_id() >= first_random_id or @contract.resembles(other.contract))
}

pub type Agency { pub readonly accounts: List<Account> }
  claim have_their_own_ids(@accounts)
  // No order that you've issued is ever lost or rewritten, by any change at all.
  claim every method { (old self).is_covered_by(self) }
  // No other change brings back a void order, or drops even the sample's.
  claim every method except [delete, replace, restore] { @keeps_orders_of(old self) }

pub Agency is Json

fn have_their_own_ids(accounts: [Account]) -> Bool {
  claim result == accounts.all_distinct(it => it.id)

  for at, account in accounts {
    if accounts[..at].any(it => it.id == account.id) { return false }
  }

  true
}

pub fn Agency.new(accounts: List<Account> = []) -> Agency {
  require have_their_own_ids(accounts)

  Agency { accounts }
}

pub fn Agency.keeps_orders_of(self, other: Agency) -> Bool {
  other.accounts.all(
    was => was.contract.ledger.orders.is_empty()
      or @accounts.any(
        it => it.first_id() == was.first_id() and it.contract.keeps_orders_of(was.contract)
      )
  )
}

// The id has to be drawn at random, so that no other browser gives it to another contract.
pub fn Agency.add(edit self, id: Int, terms: Terms) {
  if @accounts.any(it => it.id == id) { fail Refusal.outdated }
  @accounts.push(Account { id, contract: Contract(terms) })
}

pub fn Agency.change(edit self, id: Int, make_change: fn(edit Contract) fails Refusal) {
  claim every at, was in old @accounts {
    if was.is_archived { @accounts[at] == was }
  }

  at = @accounts.find_where(it => it.id == id) else fail Refusal.gone
  if @accounts[at].is_archived { fail Refusal.outdated }

  // A change may have several parts, so it's made on a copy in case a later one is refused.
  var contract = copy @accounts[at].contract
  make_change(edit contract)

  // Someone who gives the sample a client of their own has made it a real contract.
  if contract.terms.client != @accounts[at].contract.terms.client {
    @accounts[at].is_sample = false
  }

  @accounts[at].contract = contract
}

pub fn Agency.set_archived(edit self, id: Int, is_archived: Bool) {
  claim succeeds == (old @accounts).any(it => it.id == id)
  claim @accounts.size == old @accounts.size
  claim every at, was in old @accounts {
    @accounts[at] == if was.id == id { Account { ..was, is_archived } } else { was }
  }

  at = @accounts.find_where(it => it.id == id) else fail Refusal.gone
  @accounts[at].is_archived = is_archived
}

// Deletes the contract that someone was asked about, unless it has orders or has changed since.
pub fn Agency.delete(edit self, seen: Account) {
  claim succeeds == ((old @accounts).has(seen) and not seen.has_orders())
  claim if fails {
    identical(self, old self)
  } else {
    identical(@accounts, (old @accounts).filter(it => it.id != seen.id))
  }

  if not @accounts.has(seen) { fail Refusal.outdated }
  if seen.has_orders() { fail Refusal.has_orders }
  @accounts.retain(it => it.id != seen.id)
}

fn Agency.has_order(self, first_id: Int, position: Size, order: Order) -> Bool {
  @accounts.any(it => it.first_id() == first_id and it.contract.has_order(position, order))
}

fn Agency.has_voided(self, first_id: Int, position: Size, order: Order) -> Bool {
  @accounts.any(
    it => it.first_id() == first_id
      and it.contract.has_order(position, order)
      and it.contract.ledger.orders[position].status == :void
  )
}

// Whether the other has every order that's been issued here. Nobody issued the sample's first.
spec fn Agency.is_covered_by(self, other: Agency) -> Bool {
  every account in @accounts {
    every at, order in account.contract.ledger.orders {
      (account.has_sample_order() and at == 0) or other.has_order(account.first_id(), at, order)
    }
  }
}

pub fn Agency.has_orders_of(self, other: Agency) -> Bool {
  claim result == other.is_covered_by(self)

  for account in other.accounts {
    for at, order in account.contract.ledger.orders {
      if account.has_sample_order() and at == 0 { continue }
      if not @has_order(account.first_id(), at, order) { return false }
    }
  }

  true
}

// Puts a step of Undo or Redo in this one's place. What's void here stays void.
pub fn Agency.replace(edit self, other: Agency) {
  claim if fails { identical(self, old self) }
  claim if succeeds {
    @accounts.size == other.accounts.size and every at, account in @accounts {
      account.id == other.accounts[at].id and is_with_voids(account, other.accounts[at], old self)
    }
  }

  if not other.has_orders_of(self) { fail Refusal.more_orders }
  var accounts = List<Account>()
  for account in other.accounts { accounts.push(with_voids(account, self)) }
  @accounts = accounts
  prove every account in old @accounts {
    every at, order in account.contract.ledger.orders {
      if other.has_order(account.first_id(), at, order) {
        @has_order(account.first_id(), at, order)
      }
    }
  } by {
    voids_lose_no_order(self, other, old self, account.first_id(), at, order)
  }
}

// Whether a backup's contract is here with an order that the backup lacks.
fn Agency.is_ahead_of(self, saved: Account) -> Bool {
  @accounts.any(own => own.is_same_contract(saved) and not saved.has_orders_of(own))
}

// Returns the contracts whose orders a backup wouldn't bring back.
fn Agency.kept_from(self, backup: Agency) -> List<Account> {
  @accounts.filter(
    own => own.has_orders()
      and not backup.accounts.any(saved => own.is_same_contract(saved) and not @is_ahead_of(saved))
  )
}

// Returns the contracts that neither stay nor have a copy of their own in a backup. An old one that
// matches two contracts here can't be relied on to bring back either.
fn Agency.removed_by(self, backup: Agency) -> List<Account> {
  @accounts.filter(
    own => not own.has_orders()
      and not backup.accounts.any(
        saved => own.is_same_contract(saved)
          and not @accounts.any(other => other.id != own.id and other.is_same_contract(saved))
      )
  )
}

// Whether these are just the contracts that stay, and the rest of the backup's first `count`.
spec fn is_restored(accounts: [Account], here: Agency, backup: Agency, count: Size) -> Bool {
  (every own in here.kept_from(backup) { accounts.has(own) })
    and (every at, saved in backup.accounts {
      at >= count
        or here.is_ahead_of(saved)
        or any now in accounts { is_with_voids(now, saved, here) }
    })
    and every now in accounts {
      here.kept_from(backup).has(now) or any saved in backup.accounts {
        not here.is_ahead_of(saved) and is_with_voids(now, saved, here)
      }
    }
}

fn highest_id(accounts: [Account]) -> Int { accounts.map(it => it.id).max() else 0 }

fn Agency.after_restoring(self, backup: Agency) -> Agency {
  claim if succeeds {
    is_restored(result.accounts, self, backup, backup.accounts.size)
  }

  var accounts = @kept_from(backup)
  for count, saved in backup.accounts {
    invariant accounts.all_distinct(it => it.id) and is_restored(accounts, self, backup, count)

    if @is_ahead_of(saved) { continue }
    var restored = with_voids(saved, self)
    if accounts.any(it => it.id == saved.id) {
      restored.former_id = saved.first_id()
      restored.id = max(highest_id(accounts), highest_id(backup.accounts)) + 1
    }

    accounts.push(restored)
  }

  // A contract that stays has its place in the backup's list, if it's there.
  accounts.sort_by(
    it => backup.accounts.find_where(saved => it.is_same_contract(saved)) else backup.accounts.size
  )
  Agency { accounts }
}

// What someone is told before a restore: the projects that stay as they are, those that are
// removed, and whether it brings in any order.
pub data Outlook { staying: List<Text>, removed: List<Text>, brings_orders: Bool }

pub fn Agency.outlook(self, backup: Agency) -> Outlook {
  Outlook {
    staying: @kept_from(backup).map(it => it.contract.terms.project),
    removed: @removed_by(backup).map(it => it.contract.terms.project),
    brings_orders: not @has_orders_of(@after_restoring(backup)),
  }
}

// Puts a backup in this one's place, but for each contract with an order that it lacks.
pub fn Agency.restore(edit self, backup: Agency, told: Outlook) {
  claim if fails { identical(self, old self) }

  // A contract with an order that the backup lacks is left just as it is.
  claim every was in old @accounts {
    backup.accounts.any(it => it.first_id() == was.first_id() and it.has_orders_of(was))
      or not was.has_orders()
      or @accounts.has(was)
  }

  // A contract that isn't named as removed is still here, as it was or as the backup has it.
  claim every was in old @accounts {
    told.removed.has(was.contract.terms.project)
      or @accounts.has(was)
      or any saved in backup.accounts {
        was.is_same_contract(saved) and any now in @accounts { is_with_voids(now, saved, old self) }
      }
  }

  // Nothing comes in that would offer an order's hours again.
  claim every now in @accounts {
    (old @accounts).has(now) or every was in old @accounts { not could_repeat_an_order(now, was) }
  }

  // The rest of the backup is restored, and nothing else stays.
  claim if succeeds {
    is_restored(@accounts, old self, backup, backup.accounts.size)
  }

  outlook = @outlook(backup)
  if outlook.staying != told.staying or outlook.brings_orders != told.brings_orders {
    fail Refusal.more_orders
  }

  if outlook.removed != told.removed { fail Refusal.outdated }
  self = @after_restoring(backup)
  prove every index, was in old @accounts {
    every at, order in was.contract.ledger.orders {
      (was.has_sample_order() and at == 0) or @has_order(was.first_id(), at, order)
    }
  } by {
    restoring_keeps_an_order(self, old self, backup, index, at)
  }

  prove every position, now in @accounts {
    every index, was in old @accounts {
      (old @accounts).has(now) or not could_repeat_an_order(now, was)
    }
  } by {
    restoring_repeats_no_order(self, old self, backup, position, index)
  }
}

proof fn restoring_keeps_an_order(
  after: Agency,
  here: Agency,
  backup: Agency,
  index: Size,
  at: Size,
) {
  require is_restored(after.accounts, here, backup, backup.accounts.size)
  require index < here.accounts.size and at < here.accounts[index].contract.ledger.orders.size

  spec was = here.accounts[index]
  spec order = was.contract.ledger.orders[at]
  claim (was.has_sample_order() and at == 0) or after.has_order(was.first_id(), at, order)

  if was.has_sample_order() and at == 0 { return }
  saved = backup.accounts.first_where(
    it => was.is_same_contract(it) and not here.is_ahead_of(it)
  ) else {
    prove here.kept_from(backup).has(was)
    return
  }

  prove saved.contract.has_order(at, order)
  now = after.accounts.first_where(it => is_with_voids(it, saved, here)) else never
  statuses_lose_no_order(now.contract, saved.contract, at, order)
}

proof fn restoring_repeats_no_order(
  after: Agency,
  here: Agency,
  backup: Agency,
  position: Size,
  index: Size,
) {
  require is_restored(after.accounts, here, backup, backup.accounts.size)
  require position < after.accounts.size and index < here.accounts.size

  spec now = after.accounts[position]
  spec was = here.accounts[index]
  claim here.accounts.has(now) or not could_repeat_an_order(now, was)

  saved = backup.accounts.first_where(
    it => not here.is_ahead_of(it) and is_with_voids(now, it, here)
  ) else return
  if was.is_same_contract(saved) {
    prove every at, order in was.contract.ledger.orders {
      if saved.contract.has_order(at, order) { now.contract.has_order(at, order) }
    } by {
      statuses_lose_no_order(now.contract, saved.contract, at, order)
    }
  } else if now.first_id() == was.first_id() {
    // Any hours in common would have shown them to be one contract.
    prove not was.contract.resembles(saved.contract)
    prove every id, entry in was.contract.ledger.entries {
      not now.contract.ledger.has_entry(id, entry)
    } by {
      prove not saved.contract.ledger.has_entry(id, entry)
    }
  }
}

proof fn statuses_lose_no_order(now: Contract, was: Contract, at: Size, order: Order) {
  require now.differs_only_in_statuses(was)
  claim if was.has_order(at, order) { now.has_order(at, order) }

  if was.has_order(at, order) { prove now.has_order(at, was.ledger.orders[at]) }
}

// Whether `now` lacks an order that stands on `was`, and has some of its hours.
spec fn could_repeat_an_order(now: Account, was: Account) -> Bool {
  now.first_id() == was.first_id() and any at, order in was.contract.ledger.orders {
    not (was.has_sample_order() and at == 0)
      and order.status != :void
      and not now.contract.has_order(at, order)
      and any id, _ in order.entries {
        was.contract.ledger.entries.get(id) is some(entry)
          and now.contract.ledger.has_entry(id, entry)
      }
  }
}

proof fn voids_lose_no_order(
  now: Agency,
  was: Agency,
  voider: Agency,
  first_id: Int,
  position: Size,
  order: Order,
) {
  require now.accounts.size == was.accounts.size
  require every at, account in now.accounts { is_with_voids(account, was.accounts[at], voider) }
  claim if was.has_order(first_id, position, order) { now.has_order(first_id, position, order) }

  if was.accounts.find_where(
    it => it.first_id() == first_id and it.contract.has_order(position, order)
  ) is some(at) {
    statuses_lose_no_order(now.accounts[at].contract, was.accounts[at].contract, position, order)
  }
}

// Whether `now` is just `was`, but with each order void that `agency` has voided.
spec fn is_with_voids(now: Account, was: Account, agency: Agency) -> Bool {
  (now.first_id(), now.is_sample, now.is_archived)
      == (was.first_id(), was.is_sample, was.is_archived)
    and now.contract.differs_only_in_statuses(was.contract)
    and every at, order in was.contract.ledger.orders {
      now.contract.ledger.orders[at].status
        == if agency.has_voided(was.first_id(), at, order) { Status.void } else { order.status }
    }
}

fn with_voids(account: Account, agency: Agency) -> Account {
  claim if succeeds {
    result.id == account.id and is_with_voids(result, account, agency)
  }

  var contract = copy account.contract
  for at, order in account.contract.ledger.orders {
    invariant contract.differs_only_in_statuses(account.contract)
    invariant every position, was in account.contract.ledger.orders {
      contract.ledger.orders[position].status
        == if position < at and agency.has_voided(account.first_id(), position, was) {
          Status.void
        } else {
          was.status
        }
    }

    if order.status != :void and agency.has_voided(account.first_id(), at, order) {
      contract.set_status(at, :void)
    }
  }

  Account { ..account, contract }
}
