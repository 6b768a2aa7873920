import icons { Icon }
import ./desk
import ./views/board { Board }
import ./views/summary { Summary }

view Page() {
  <div class="page">
    <header class="top-bar">
      <span class="logo"><Icon name={icons.iteration_cw}/>"Revision Rounds"</span>
    </header>
    <main>
      if desk.account is some(account) {
        <Summary contract={account.contract}/>
        <Board contract={account.contract}/>
      }
    </main>
  </div>
}
