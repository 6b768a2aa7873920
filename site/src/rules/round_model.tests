// Plays random weeks of work on one card against a plain model of its rounds, which keeps its own
// count as it goes. histories.tests plays shorter histories of more kinds, against another model.
import json
import ./agency { Agency }
import ./contract { Contract }
import ./deliverable { Setback }
import ./examples { day, one_round }
import ./figures
import ./order { Entry, Work }
import ./refusal { Refusal }
import ./rounds { Answers, Asker, Cause, Class }
import ./stage { Stage }

type Action =
  | advance(Stage)
  | deliver
  | sign_off(Stage)
  | send_back(Stage, Asker, Cause)
  | feedback
  | log
  | issue
  | void_latest

type Model {
  stage: Int = 0,
  signed: Set<Int> = Set(),
  signed_but_for_fixes: Set<Int> = Set(),
  stands: Map<Int, Class> = Map(),  // What feedback has got from each stage's sign-off.
  is_delivered: Bool = false,
  has_only_fixes: Bool = false,
  is_approved: Bool = false,  // This and the next are about the latest version but for fixes.
  has_round: Bool = false,
  rounds: Int = 0,
  working_as: Class = :included,
  classes: List<Class> = [],
  unbilled: Int = 0,
  orders: List<Int> = [],
}

fn Model.advance(edit self, to: Int) {
  if to <= @stage { return }
  if @stage < 3 <= to {
    if not @has_only_fixes { (@is_approved, @has_round) = (false, false) }
    (@is_delivered, @has_only_fixes, @stands) = (true, true, Map())
  }

  if to == 4 { @is_approved = true }
  @stage = to
}

fn Model.send_back(edit self, to: Int, asker: Asker, cause: Cause) {
  if to > @stage or to == 4 { return }
  var reopens = @is_approved, would_reopen = false
  for stage in to..2 {
    if @signed.has(stage) or @stands.get(stage) == :billable { reopens = true }
    if @signed_but_for_fixes.has(stage) or @stands.has(stage) { would_reopen = true }
    if asker == :client and cause == :feedback and @signed_but_for_fixes.has(stage) {
      @stands[stage] = if @signed.has(stage) { :billable } else { :included }
    }

    _ = @signed.swap_remove(stage)
    if cause != :mistake { _ = @signed_but_for_fixes.swap_remove(stage) }
  }

  @stage = to
  if to < 3 and cause != :mistake { @has_only_fixes = false }
  if asker == :agency or cause == :mistake {
    @working_as = :absorbed
  } else if cause == :new_scope or reopens {
    @working_as = :billable
  } else if not @is_delivered or would_reopen {
    @working_as = :included
  } else {
    if not @has_round { @rounds += 1 }
    @has_round = true
    @working_as = if @rounds > 1 { :billable } else { :included }
  }
}

fn Model.play(edit self, step: Action) {
  match step {
    :advance(to) => @advance(Int(to))
    :deliver => @advance(3)
    :sign_off(stage) => if Int(stage) < 2 and Int(stage) <= @stage {
      _ = @signed.add(Int(stage))
      _ = @signed_but_for_fixes.add(Int(stage))
      _ = @stands.swap_remove(Int(stage))
      if Int(stage) == @stage { @stage += 1 }
    }
    :send_back(to, asker, cause) => @send_back(Int(to), asker, cause)
    :feedback => @send_back(2, :client, :feedback)
    :log => {
      @classes.push(@working_as)
      if @working_as == :billable { @unbilled += 1 }
    }
    :issue => if @unbilled > 0 { @orders.push(replace(edit @unbilled, 0)) }
    :void_latest => if not @orders.is_empty() {
      @unbilled += replace(edit @orders[@orders.size - 1], 0)
    }
  }
}

fn play(edit contract: Contract, step: Action) fails Refusal {
  match step {
    :advance(to) => contract.change(1, card => card.advance(to, day(1)))
    :deliver => play(edit contract, :advance(:review))
    :sign_off(stage) => contract.change(1, card => card.sign_off(stage, day(1)))
    :send_back(to, asker, cause) => contract.change(1, card => {
      setback = Setback { from: card.stage, to, version: card.version }
      card.send_back(setback, Answers { asker, cause, note: "A change" }, day(1))
    })
    :feedback => play(edit contract, :send_back(:production, :client, :feedback))
    :log =>
      contract.log(Entry { work: contract.deliverables[0].current_work(), date: day(1), hours: 1 })
    :issue => contract.issue(contract.draft(day(1)))
    :void_latest => contract.set_status(max(contract.ledger.orders.size, 1) - 1, :void)
  }
}

test "rounds, classes and orders match the model, and survive being saved" (steps: List<Action>) {
  var agency = Agency(), model = Model {}
  agency.add(1, one_round)
  agency.change(1, contract => _ = contract.add("Poster", day(1)))
  for step in steps {
    // An hour is logged after every step, so that each verdict shows in the classes.
    for played in [step, :log] {
      model.play(played)
      agency.change(1, contract => play(edit contract, played)) catch _ {}
    }
  }

  contract = agency.accounts[0].contract
  expect Int(contract.deliverables[0].stage) == model.stage
  expect contract.deliverables[0].rounds_used() == model.rounds
  expect contract.ledger.entries.values().filter_map(it => contract.class_of(it.work))
    == model.classes
  expect contract.draft(day(1)).hours().units == model.unbilled * 100
  expect figures.billed(contract).units == model.orders.sum() * 112_50
  expect json.try_decode<Agency>(json.encode(agency)) == agency
}
