// Putting an earlier state, or a backup, in place of the contracts without losing an order.
part of agency

// Puts a step of Undo or Redo in this one's place. What's void here stays void.
pub fn Agency.replace(edit self, other: Agency) {
  claim if fails { identical(self, old self) }
  claim if succeeds {
    @accounts.size == other.accounts.size and every at, account in @accounts {
      account.id == other.accounts[at].id and is_with_voids(account, other.accounts[at], old self)
    }
  }

  if not other.has_issued_orders_of(self) { fail Refusal.more_orders }
  var accounts = List<Account>()
  for account in other.accounts { accounts.push(with_voids(account, self)) }
  @accounts = accounts
  prove every account in old @accounts {
    every at, order in account.contract.ledger.orders {
      if other.has_order(account.first_id(), at, order) {
        @has_order(account.first_id(), at, order)
      }
    }
  } by {
    voids_lose_no_order(self, other, old self, account.first_id(), at, order)
  }
}

fn with_voids(account: Account, agency: Agency) -> Account {
  claim if succeeds {
    result.id == account.id and is_with_voids(result, account, agency)
  }

  var contract = copy account.contract
  for at, order in account.contract.ledger.orders {
    invariant contract.differs_only_in_statuses(account.contract)
    invariant every position, was in account.contract.ledger.orders {
      contract.ledger.orders[position].status
        == if position < at and agency.has_voided(account.first_id(), position, was) {
          Status.void
        } else {
          was.status
        }
    }

    if order.status != :void and agency.has_voided(account.first_id(), at, order) {
      contract.set_status(at, :void)
    }
  }

  Account { ..account, contract }
}

fn Agency.has_voided(self, first_id: Int, position: Size, order: Order) -> Bool {
  @accounts.any(
    it => it.first_id() == first_id
      and it.contract.has_order(position, order)
      and it.contract.ledger.orders[position].status == :void
  )
}

// What someone is told before a restore: the projects that stay as they are, those that are
// removed, and whether it brings in any order.
pub data Outlook { staying: List<Text>, removed: List<Text>, brings_orders: Bool }

pub fn Agency.outlook(self, backup: Agency) -> Outlook {
  Outlook {
    staying: @kept_from(backup).map(it => it.contract.terms.project),
    removed: @removed_by(backup).map(it => it.contract.terms.project),
    brings_orders: not @has_issued_orders_of(@after_restoring(backup)),
  }
}

// Puts a backup in this one's place, but for each contract with an order that it lacks.
pub fn Agency.restore(edit self, backup: Agency, told: Outlook) {
  claim if fails { identical(self, old self) }

  // A contract with an order that the backup lacks is left just as it is.
  claim every was in old @accounts {
    backup.accounts.any(it => it.first_id() == was.first_id() and it.has_issued_orders_of(was))
      or not was.has_orders()
      or @accounts.has(was)
  }

  // A contract that isn't named as removed is still here, as it was or as the backup has it.
  claim every was in old @accounts {
    told.removed.has(was.contract.terms.project)
      or @accounts.has(was)
      or any saved in backup.accounts {
        was.is_same_contract(saved) and any now in @accounts { is_with_voids(now, saved, old self) }
      }
  }

  // Nothing comes in that would offer an order's hours again.
  claim every now in @accounts {
    (old @accounts).has(now) or every was in old @accounts { not could_repeat_an_order(now, was) }
  }

  // The rest of the backup is restored, and nothing else stays.
  claim if succeeds {
    is_restored(@accounts, old self, backup, backup.accounts.size)
  }

  outlook = @outlook(backup)
  if outlook.staying != told.staying or outlook.brings_orders != told.brings_orders {
    fail Refusal.more_orders
  }

  if outlook.removed != told.removed { fail Refusal.outdated }
  self = @after_restoring(backup)
  prove every index, was in old @accounts {
    every at, order in was.contract.ledger.orders {
      was.is_sample_order(at) or @has_order(was.first_id(), at, order)
    }
  } by {
    restoring_keeps_an_order(self, old self, backup, index, at)
  }

  prove every position, now in @accounts {
    every index, was in old @accounts {
      (old @accounts).has(now) or not could_repeat_an_order(now, was)
    }
  } by {
    restoring_repeats_no_order(self, old self, backup, position, index)
  }
}

fn Agency.after_restoring(self, backup: Agency) -> Agency {
  claim if succeeds {
    is_restored(result.accounts, self, backup, backup.accounts.size)
  }

  var accounts = @kept_from(backup)
  for count, saved in backup.accounts {
    invariant accounts.all_distinct(it => it.id) and is_restored(accounts, self, backup, count)

    if @is_ahead_of(saved) { continue }
    var restored = with_voids(saved, self)
    if accounts.any(it => it.id == saved.id) {
      restored.former_id = saved.first_id()
      restored.id = max(highest_id(accounts), highest_id(backup.accounts)) + 1
    }

    accounts.push(restored)
  }

  // A contract that stays has its place in the backup's list, if it's there.
  accounts.sort_by(
    it => backup.accounts.find_where(saved => it.is_same_contract(saved)) else backup.accounts.size
  )
  Agency { accounts }
}

fn highest_id(accounts: [Account]) -> Int { accounts.map(it => it.id).max() else 0 }

// Whether a backup's contract is here with an order that the backup lacks.
fn Agency.is_ahead_of(self, saved: Account) -> Bool {
  @accounts.any(own => own.is_same_contract(saved) and not saved.has_issued_orders_of(own))
}

// Returns the contracts whose orders a backup wouldn't bring back.
fn Agency.kept_from(self, backup: Agency) -> List<Account> {
  @accounts.filter(
    own => own.has_orders()
      and not backup.accounts.any(saved => own.is_same_contract(saved) and not @is_ahead_of(saved))
  )
}

// Returns the contracts that neither stay nor have a copy of their own in a backup. An old one that
// matches two contracts here can't be relied on to bring back either.
fn Agency.removed_by(self, backup: Agency) -> List<Account> {
  @accounts.filter(
    own => not own.has_orders()
      and not backup.accounts.any(
        saved => own.is_same_contract(saved)
          and not @accounts.any(other => other.id != own.id and other.is_same_contract(saved))
      )
  )
}
