// The open contract's terms, and where its hours have gone.
import ../desk
import ../dialogs
import ../rules/contract { Contract }
import ../rules/figures
import ../rules/rounds { Class }
import ../rules/terms { price }
import ../screens
import ../words
import ./contracts { ContractMenu }
import ./marks { HoursBar }

pub view Summary(contract: Contract) {
  live terms = contract.terms
  live tally = figures.contract_tally(contract)
  live held = figures.held(contract).values().sum()
  live to_bill = contract.draft(desk.date).total()

  <section class="summary" aria-label="Contract">
    <hgroup>
      <h1><ContractMenu terms={@terms}/></h1>
      <p class="terms">
        <strong>{@terms.client}</strong>
        " · {@terms.included_rounds.with_noun("round", "rounds")} per deliverable"
        " · then {words.money(@terms.rate, @terms)} an hour "
        <button class="link" aria-label="Edit the terms" on.click={dialogs.open_terms(:amend)}>
          "Edit"
        </button>
      </p>
    </hgroup>
    <div class="hours">
      <dl>
        for class in Class.all {
          <div class={class.name}>
            <dt>{class.title}</dt>
            <dd class="figure">{words.hours(@tally.of(class))}</dd>
            <dd class="aside">
              match class {
                :included => "covered by the fee"
                :absorbed => "{words.money(price(@tally.absorbed, @terms.rate), @terms)} on us"
                :billable => "{words.money(figures.billed(contract), @terms)} billed so far"
              }
            </dd>
            if class == :billable and @held > 0 {
              <dd class="held">"{words.hours(@held)} held"</dd>
            }
          </div>
        }
      </dl>
      <HoursBar tally={@tally}/>
    </div>
    <button
      class="plain to-bill billable"
      aria-label="See the draft change order, for {words.money(@to_bill, @terms)}"
      class.settled={@to_bill == 0}
      on.click={screens.show(:orders)}
    >
      <span>"Not yet billed →"</span>
      <strong>{words.money(@to_bill, @terms)}</strong>
    </button>
  </section>
}
