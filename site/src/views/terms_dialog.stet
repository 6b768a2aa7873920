import widgets/dialog
import ../desk
import ../dialogs { TermsPurpose }
import ../rules/refusal { Refusal }
import ../rules/terms { Currency, Rate, RoundCount, Terms }
import ../screens

// A new contract starts from the agency's latest real one.
fn starting_terms(purpose: TermsPurpose) -> Terms {
  if purpose == :amend and desk.account is some(account) { return account.contract.terms }
  latest = desk.accounts.last_where(it => not it.is_sample)
    else return Terms { agency: "", client: "", project: "", included_rounds: 2, rate: 120 }
  Terms { ..latest.contract.terms, client: "", project: "" }
}

fn amend(seen: Terms, entered: Terms) -> Bool {
  desk.change(contract => {
    if contract.terms != seen { fail Refusal.outdated }
    contract.set_terms(entered)
  })
}

pub view TermsDialog(purpose: TermsPurpose) {
  var opened_with = starting_terms(purpose)
  var terms = @opened_with
  var included_rounds: RoundCount? = @terms.included_rounds
  var rate: Rate? = @terms.rate

  fn save() {
    entered = Terms {
      agency: @terms.agency.trim(),
      client: @terms.client.trim(),
      project: @terms.project.trim(),
      included_rounds: @included_rounds else return,
      rate: @rate else return,
      currency: @terms.currency,
    }

    if purpose == :add {
      desk.add_contract(entered)
      screens.show(:board)
    } else if not amend(@opened_with, entered) {
      return
    }

    dialogs.close_terms()
  }

  <dialog.AlertDialog class="question" aria-label="Terms" on.close={dialogs.close_terms()}>
    <form on.submit={save()}>
      <h2>
        if purpose == :add { "New contract" } else { "The contract's terms" }
      </h2>
      <label>
        "Project" <input required pattern=".*\\S.*" autofocus value={edit @terms.project}/>
      </label>
      <div class="fields">
        <label>"Client" <input required pattern=".*\\S.*" value={edit @terms.client}/></label>
        <label>"Your agency" <input required pattern=".*\\S.*" value={edit @terms.agency}/></label>
      </div>
      <div class="fields">
        <label>
          "Rounds per deliverable"
          <input required inputmode="numeric" value={edit @included_rounds}/>
        </label>
        <label>
          "Rate for an extra hour" <input required inputmode="decimal" value={edit @rate}/>
        </label>
        <label>
          "Currency"
          <select value={edit @terms.currency}>
            for currency in Currency.all { <option value={currency.name}>{currency.code}</option> }
          </select>
        </label>
      </div>
      if purpose == :amend {
        <p class="muted">
          "New terms apply to all the hours that haven't been billed, including past ones. Estimates keep their own rates."
        </p>
      }
      <footer>
        <button type="button" on.click={dialogs.close_terms()}>"Cancel"</button>
        <button class="primary">"Save"</button>
      </footer>
    </form>
  </dialog.AlertDialog>
}
