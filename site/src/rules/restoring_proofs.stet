// What the claims in restoring.stet mean, and the lemmas that prove them. None of this runs.
part of agency

// Whether `now` is just `was`, but with each order void that `agency` has voided.
spec fn is_with_voids(now: Account, was: Account, agency: Agency) -> Bool {
  (now.first_id(), now.is_sample, now.is_archived)
      == (was.first_id(), was.is_sample, was.is_archived)
    and now.contract.differs_only_in_statuses(was.contract)
    and every at, order in was.contract.ledger.orders {
      now.contract.ledger.orders[at].status
        == if agency.has_voided(was.first_id(), at, order) { Status.void } else { order.status }
    }
}

// Whether these are just the contracts that stay, and the rest of the backup's first `count`.
spec fn is_restored(accounts: [Account], here: Agency, backup: Agency, count: Size) -> Bool {
  (every own in here.kept_from(backup) { accounts.has(own) })
    and (every at, saved in backup.accounts {
      at >= count
        or here.is_ahead_of(saved)
        or any now in accounts { is_with_voids(now, saved, here) }
    })
    and every now in accounts {
      here.kept_from(backup).has(now) or any saved in backup.accounts {
        not here.is_ahead_of(saved) and is_with_voids(now, saved, here)
      }
    }
}

// Whether `now` lacks an order that stands on `was`, and has some of its hours.
spec fn could_repeat_an_order(now: Account, was: Account) -> Bool {
  now.first_id() == was.first_id() and any at, order in was.contract.ledger.orders {
    not was.is_sample_order(at)
      and order.status != :void
      and not now.contract.has_order(at, order)
      and any id, _ in order.entries {
        was.contract.ledger.entries.get(id) is some(entry)
          and now.contract.ledger.has_entry(id, entry)
      }
  }
}

proof fn restoring_keeps_an_order(
  after: Agency,
  here: Agency,
  backup: Agency,
  index: Size,
  at: Size,
) {
  require is_restored(after.accounts, here, backup, backup.accounts.size)
  require index < here.accounts.size and at < here.accounts[index].contract.ledger.orders.size

  spec was = here.accounts[index]
  spec order = was.contract.ledger.orders[at]
  claim was.is_sample_order(at) or after.has_order(was.first_id(), at, order)

  if was.is_sample_order(at) { return }
  saved = backup.accounts.first_where(
    it => was.is_same_contract(it) and not here.is_ahead_of(it)
  ) else {
    prove here.kept_from(backup).has(was)
    return
  }

  prove saved.contract.has_order(at, order)
  now = after.accounts.first_where(it => is_with_voids(it, saved, here)) else never
  statuses_lose_no_order(now.contract, saved.contract, at, order)
}

proof fn restoring_repeats_no_order(
  after: Agency,
  here: Agency,
  backup: Agency,
  position: Size,
  index: Size,
) {
  require is_restored(after.accounts, here, backup, backup.accounts.size)
  require position < after.accounts.size and index < here.accounts.size

  spec now = after.accounts[position]
  spec was = here.accounts[index]
  claim here.accounts.has(now) or not could_repeat_an_order(now, was)

  saved = backup.accounts.first_where(
    it => not here.is_ahead_of(it) and is_with_voids(now, it, here)
  ) else return
  if was.is_same_contract(saved) {
    prove every at, order in was.contract.ledger.orders {
      if saved.contract.has_order(at, order) { now.contract.has_order(at, order) }
    } by {
      statuses_lose_no_order(now.contract, saved.contract, at, order)
    }
  } else if now.first_id() == was.first_id() {
    // Any hours in common would have shown them to be one contract.
    prove not was.resembles(saved)
    prove every id, entry in was.contract.ledger.entries {
      not now.contract.ledger.has_entry(id, entry)
    } by {
      prove not saved.contract.ledger.has_entry(id, entry)
    }
  }
}

proof fn voids_lose_no_order(
  now: Agency,
  was: Agency,
  voider: Agency,
  first_id: Int,
  position: Size,
  order: Order,
) {
  require now.accounts.size == was.accounts.size
  require every at, account in now.accounts { is_with_voids(account, was.accounts[at], voider) }
  claim if was.has_order(first_id, position, order) { now.has_order(first_id, position, order) }

  if was.accounts.find_where(
    it => it.first_id() == first_id and it.contract.has_order(position, order)
  ) is some(at) {
    statuses_lose_no_order(now.accounts[at].contract, was.accounts[at].contract, position, order)
  }
}

proof fn statuses_lose_no_order(now: Contract, was: Contract, at: Size, order: Order) {
  require now.differs_only_in_statuses(was)
  claim if was.has_order(at, order) { now.has_order(at, order) }

  if was.has_order(at, order) { prove now.has_order(at, was.ledger.orders[at]) }
}
