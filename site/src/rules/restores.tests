// Two browsers that pass backups to each other, in any order, while orders are issued in both.
import json
import ./account { Account }
import ./agency { Agency }
import ./deliverable { Setback }
import ./examples { day, new_scope, one_round }
import ./old_data { first_random_id }
import ./order { Entry, Work }
import ./terms { Terms }

// Starts a contract with some new scope. Its agency's name is never changed, so that the tests can
// tell which contract it really is.
fn Agency.start(edit self, id: Int, name: Str) {
  @add(id, Terms { ..one_round, agency: name, project: name })
  @change(id, contract => {
    _ = contract.add("Poster", day(1))
    setback = Setback { from: :brief, to: :brief, version: 0 }
    contract.change(1, card => card.send_back(setback, new_scope, day(1)))
  })

  @log(id, name)
}

fn Agency.log(edit self, id: Int, note: Str) {
  work = Work { deliverable: 1, request: 0 }
  @change(id, it => it.log(Entry { work, date: day(1), hours: 1, note }))
}

fn Agency.issue(edit self, id: Int) { @change(id, it => it.issue(it.draft(day(2)))) }

fn Agency.rename(edit self, id: Int, name: Str) {
  @change(id, it => it.set_terms(Terms { ..it.terms, project: name, client: name }))
}

fn Agency.projects(self) -> List<Text> { @accounts.map(it => it.contract.terms.project) }

fn Agency.restore_as_told(edit self, backup: Agency) { @restore(backup, @outlook(backup)) }

fn with_one(id: Int, name: Str) -> Agency {
  var agency = Agency()
  agency.start(id, name)
  agency
}

test "two browsers' old contracts are told apart, though they had one id" {
  var here = with_one(2, "Birch"), there = with_one(2, "Atlas")
  before_the_order = copy there
  here.issue(2)
  there.issue(2)
  for backup in [there, there, before_the_order] {
    here.restore_as_told(backup)
    expect here.projects() == ["Atlas", "Birch"]
    expect here.accounts.all(it => it.has_orders())
  }

  there.restore_as_told(here)
  expect there == here
}

test "a contract isn't brought in twice for having been renamed" {
  id = each(2, first_random_id)
  var here = with_one(id, "Atlas")
  backup = copy here
  here.issue(id)
  here.rename(id, "Globe")
  here.restore_as_told(backup)
  expect here.projects() == ["Globe"]
}

test "two new contracts are told apart though they read the same, and two old ones aren't" {
  (id, other_id, contracts) = each((first_random_id, first_random_id + 7, 2), (2, 2, 1))
  var here = with_one(id, "Atlas")
  here.issue(id)
  here.restore_as_told(with_one(other_id, "Atlas"))
  expect here.accounts.size == contracts and here.accounts.count(it => it.has_orders()) == 1
}

test "a renamed contract isn't named as removed, and a new one that reads the same is" {
  var here = with_one(first_random_id, "Atlas")
  backup = copy here
  here.rename(first_random_id, "Globe")
  expect here.outlook(backup).removed.is_empty()
  expect with_one(first_random_id + 7, "Atlas").outlook(backup).removed == ["Atlas"]
}

test "an old contract is named as removed if what matches it is another one's copy" {
  var here = with_one(2, "Birch")
  without_the_order = copy here
  here.issue(2)
  backup = each(without_the_order, here)
  here.restore_as_told(with_one(2, "Atlas"))
  here.rename(here.accounts[0].id, "Birch")
  here.rename(2, "Cedar")
  expect here.projects() == ["Birch", "Cedar"] and here.outlook(backup).removed == ["Birch"]
  here.restore_as_told(backup)
  expect here.accounts.map(it => it.has_orders()) == [true]
}

// The terms are written out, so that this fails if `sample_terms` is edited.
test "a saved sample is known by its first order's terms, after it's been given a real client" {
  var agency = with_one(1, "Atlas")
  agency.change(1, it => it.set_terms(Terms {
    agency: "Halftone Studio",
    client: "Harbor Coffee",
    project: "Spring launch",
    included_rounds: 2,
    rate: 140,
  }))

  agency.issue(1)
  agency.rename(1, "Globe")
  expect not agency.accounts[0].has_orders()
  agency.log(1, "More")
  agency.issue(1)
  expect agency.accounts[0].has_orders()
}

type Pick = Size where it <= 3

type Action =
  | start(is_old: Bool)
  | change(contract: Pick, Change)
  | issue(contract: Pick)
  | back_up
  | restore(backup: Pick)
  | undo(steps: Pick)
  | switch_browser

type Change = log | void | rename | archive | bring_back | delete
type Actions = List<Action> where it.size <= 25

fn Agency.make(edit self, change: Change, account: Account, unique: Str) {
  match change {
    :log => @log(account.id, unique)
    :void => @change(account.id, it => it.set_status(0, :void))
    :rename => @rename(account.id, unique)
    :archive | :bring_back => @set_archived(account.id, change == :archive)
    :delete => @delete(account)
  }
}

fn Agency.named_as(self, other: Account) -> Account? {
  @accounts.first_where(it => it.contract.terms.agency == other.contract.terms.agency)
}

fn lacks_an_order(agency: Agency, account: Account) -> Bool {
  orders = agency.named_as(account)?.contract.ledger.orders else []
  wanted = account.contract.ledger.orders
  orders.size < wanted.size
    or wanted.map(it => (it.terms, it.entries))
      != orders[..wanted.size].map(it => (it.terms, it.entries))
}

fn expect_restored(was: Agency, backup: Agency, now: Agency) {
  staying = was.accounts.filter(it => lacks_an_order(backup, it))
  rest = backup.accounts.filter(it => Agency(accounts: staying).named_as(it) is none)
  expect now.accounts.size == staying.size + rest.size and staying.all(it => now.accounts.has(it))
  for saved in rest {
    restored = now.named_as(saved) else panic("{saved.contract.terms.agency} wasn't restored")
    expect restored.contract.ledger.entries == saved.contract.ledger.entries
    expect restored.is_archived == saved.is_archived
  }

  outlook = was.outlook(backup)
  expect outlook.staying == Agency(accounts: staying).projects()
  gone = was.accounts.filter(it => now.named_as(it) is none)
  expect outlook.removed == Agency(accounts: gone).projects()
  expect outlook.brings_orders == rest.any(it => lacks_an_order(was, it))
}

fn expect_orders_kept(was: Agency, now: Agency) {
  expect Set.of(now.accounts.map(it => it.contract.terms.agency)).size == now.accounts.size
  for account in was.accounts {
    expect not lacks_an_order(now, account)
    kept = now.named_as(account)?.contract else continue
    for at, order in account.contract.ledger.orders {
      is_void = kept.ledger.orders[at].status == :void
      expect is_void or order.status != :void
      expect is_void or not order.entries.any((id, _) => kept.draft(day(3)).entries.has(id))
    }
  }
}

test "no order is lost or offered again, and all else is restored" (first: Actions, then: Actions) {
  var here = with_one(2, "Atlas"), there = with_one(2, "Birch")
  var backups: List<Agency> = [here, there], past: List<Agency> = [here]
  for at, action in first + then {
    was = copy here
    match action {
      :start(is_old) => {
        counted =
          1 + (here.accounts.map(it => it.id).filter(it => it < first_random_id).max() else 0)
        here.start(if is_old { counted } else { first_random_id + 100 * at }, "Job {at}")
      }
      :change(pick, change) => if was.accounts.size > 0 {
        here.make(change, was.accounts[pick % was.accounts.size], "Step {at}") catch _ {}
      }
      :issue(pick) => if was.accounts.size > 0 {
        here.issue(was.accounts[pick % was.accounts.size].id) catch _ {}
      }
      :back_up => backups.insert(0, json.decode<Agency>(json.encode(here)))
      :restore(pick) => {
        here.restore_as_told(backups[pick % backups.size])
        expect_restored(was, backups[pick % backups.size], here)
      }
      :undo(steps) => here.replace(past[steps % past.size]) catch _ {}
      :switch_browser => {
        (here, there, past) = (there, was, [there])
        continue
      }
    }

    expect_orders_kept(was, here)
    past.insert(0, was)
  }
}
