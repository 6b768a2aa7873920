import icons { Icon }
import widgets/toasts
import ./desk
import ./dialogs
import ./views/board { Board }
import ./views/send_back { SendBackDialog }
import ./views/summary { Summary }

view Page() {
  <div class="page">
    <header class="top-bar">
      <span class="logo"><Icon name={icons.iteration_cw}/>"Revision Rounds"</span>
    </header>
    <main>
      if desk.account is some(account) {
        <Summary contract={account.contract}/>
        <Board contract={account.contract}/>
        if dialogs.question is some(question)
            and account.contract.deliverable(question.card) is some(card) {
          <SendBackDialog
            key={card.id}
            question={question}
            card={card}
            terms={account.contract.terms}
          />
        }
      }
    </main>
    <toasts.ToastList/>
  </div>
}
