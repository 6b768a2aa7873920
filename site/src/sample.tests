import ./rules/examples { day }
import ./rules/figures { Tally }

test "the sample's figures are those worked out by hand" {
  contract = sample_contract(day(8))
  expect figures.contract_tally(contract)
    == Tally { included: 108.5, absorbed: 9.5, billable: 18.5 }
  expect figures.deliverable_tally(contract, 2)
    == Tally { included: 43, absorbed: 2.5, billable: 6.5 }
  expect contract.ledger.estimates.map(it => it.outcome is :agreed(_)) == [true]
  expect contract.draft(day(8)).hours() == 14.5  // So nothing is held.
  expect figures.billed(contract) == 560
  expect contract.draft(day(8)).total() == 2030
}
