// The ways to choose, start and delete a contract.
import icons { Icon }
import widgets/dialog
import widgets/menus
import ../desk
import ../dialogs
import ../rules/terms { Terms }
import ../words

action delete_contract() {
  skip if running

  account = copy desk.account else return
  is_sure = await dialog.confirm(
    "Delete {account.contract.terms.project}?",
    detail: "Its deliverables, hours and change orders go with it.",
    accept: "Delete it",
    is_destructive: true,
  )

  if is_sure { desk.delete_contract(account) }
}

pub view ContractMenu(terms: Terms) {
  <menus.Menu class="plain switcher" popup_label="Contracts" popup_class="contract-menu">
    view label() { {terms.project}<Icon name={icons.chevron_down}/> }
    for account in desk.accounts {
      listed = account.contract.terms
      <menus.RadioItem
        checked={desk.account?.id == account.id}
        aria-label={listed.project}
        on.click={desk.open_contract(account.id)}
      >
        <span class="names">{listed.project}<small>{listed.client}</small></span>
        <small class="owed">
          "{words.money(account.contract.draft(desk.date).total(), listed)} to bill"
        </small>
      </menus.RadioItem>
    }
    <hr/>
    <menus.MenuItem on.click={dialogs.open_terms(:add)}>
      <Icon name={icons.plus}/>"New contract"
    </menus.MenuItem>
    <menus.MenuItem on.click={delete_contract()}>
      <Icon name={icons.trash_2}/>"Delete this contract"
    </menus.MenuItem>
  </menus.Menu>
}

pub view SampleBanner() {
  <p class="banner">
    "This contract is a sample, so try anything. "
    <button class="link" on.click={dialogs.open_terms(:add)}>"Start your own"</button>
  </p>
}

pub view NoContracts() {
  <div class="empty">
    <Icon name={icons.iteration_cw}/>
    <h1>"No contracts yet"</h1>
    <p>"Say how many rounds a contract includes, and the board keeps count from there."</p>
    <button class="primary" on.click={dialogs.open_terms(:add)}>"New contract"</button>
  </div>
}
