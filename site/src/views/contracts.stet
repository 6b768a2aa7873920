// The ways to choose, start, archive and delete a contract.
import icons { Icon }
import widgets/dialog
import widgets/menus
import ../desk
import ../dialogs
import ../rules/account { Account }
import ../rules/terms { Terms }
import ../words

action delete_contract() {
  skip if running

  account = copy desk.account else return
  is_sure = await dialog.confirm(
    "Delete {account.contract.terms.project}?",
    detail: "Its deliverables, hours and estimates go with it.",
    accept: "Delete it",
    is_destructive: true,
  )

  if is_sure { desk.delete_contract(account) }
}

live archived = desk.accounts.filter(it => it.is_archived)

pub view ContractMenu(terms: Terms) {
  <menus.Menu class="plain switcher" popup_label="Contracts" popup_class="contract-menu">
    view label() { {terms.project}<Icon name={icons.chevron_down}/> }
    for account in desk.accounts if not account.is_archived {
      <menus.RadioItem
        checked={desk.account?.id == account.id}
        aria-label={account.contract.terms.project}
        on.click={desk.open_contract(account.id)}
      >
        <Listing account={account}/>
      </menus.RadioItem>
    }
    if not @archived.is_empty() {
      <hr/>
      <div class="archived" role="group" aria-label="Archived">
        <p aria-hidden="true">"Archived. Choose one to bring it back."</p>
        for account in @archived {
          <menus.MenuItem
            aria-label="Bring back {account.contract.terms.project}"
            on.click={desk.bring_back(account.id)}
          >
            <Icon name={icons.archive_restore}/><Listing account={account}/>
          </menus.MenuItem>
        }
      </div>
    }
    <hr/>
    <menus.MenuItem on.click={dialogs.open_terms(:add)}>
      <Icon name={icons.plus}/>"New contract"
    </menus.MenuItem>
    if desk.account?.has_orders() else false {
      <menus.MenuItem on.click={desk.archive()}>
        <Icon name={icons.archive}/>"Archive this contract"
      </menus.MenuItem>
    } else {
      <menus.MenuItem on.click={delete_contract()}>
        <Icon name={icons.trash_2}/>"Delete this contract"
      </menus.MenuItem>
    }
  </menus.Menu>
}

view Listing(account: Account) {
  terms = account.contract.terms

  <span class="names">{terms.project}<small>{terms.client}</small></span>
  <small class="owed">
    "{words.money(account.contract.draft(desk.date).total(), terms)} to bill"
  </small>
}

pub view SampleBanner() {
  <p class="banner">
    "This contract is a sample, so try anything. "
    <button class="link" on.click={dialogs.open_terms(:add)}>"Start your own"</button>
  </p>
}

pub view NoContracts() {
  <div class="empty">
    <Icon name={icons.iteration_cw}/>
    <h1>
      if @archived.is_empty() { "No contracts yet" } else { "Every contract is archived" }
    </h1>
    <p>"Say how many rounds a contract includes, and the board keeps count from there."</p>
    <button class="primary" on.click={dialogs.open_terms(:add)}>"New contract"</button>
    for account in @archived {
      <button class="link" on.click={desk.bring_back(account.id)}>
        "Bring back {account.contract.terms.project}"
      </button>
    }
  </div>
}
