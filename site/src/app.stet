import icons { Icon }
import widgets/shortcuts
import widgets/toasts
import widgets/tooltips
import ./desk
import ./dialogs
import ./views/board { Board }
import ./views/send_back { SendBackDialog }
import ./views/sheet { CardSheet }
import ./views/summary { Summary }

type Command = undo | redo

view Page() {
  var listener = shortcuts.Listener()
  live commands = [
    shortcuts.Command { id: Command.undo, label: "Undo", keys: "mod+z" },
    shortcuts.Command { id: Command.redo, label: "Redo", keys: "mod+shift+z" },
  ]

  <div
    class="page"
    on.keydown={match @listener.press(event, @commands) else return {
      :undo => desk.undo_change()
      :redo => desk.redo_change()
    }}
  >
    <header class="top-bar">
      <span class="logo"><Icon name={icons.iteration_cw}/>"Revision Rounds"</span>
      <div class="tools">
        <button
          class="ghost icon"
          aria-label="Undo"
          data-tip="Undo"
          disabled={not desk.can_undo}
          on.click={desk.undo_change()}
        >
          <Icon name={icons.undo_2}/>
        </button>
        <button
          class="ghost icon"
          aria-label="Redo"
          data-tip="Redo"
          disabled={not desk.can_redo}
          on.click={desk.redo_change()}
        >
          <Icon name={icons.redo_2}/>
        </button>
      </div>
    </header>
    <main>
      if desk.account is some(account) {
        <Summary contract={account.contract}/>
        <Board contract={account.contract}/>
        if dialogs.opened_card is some(id) and account.contract.deliverable(id) is some(card) {
          <CardSheet key={id} card={card} contract={account.contract}/>
        }
        if dialogs.question is some(question)
            and account.contract.deliverable(question.card) is some(card) {
          <SendBackDialog
            key={card.id}
            question={question}
            card={card}
            terms={account.contract.terms}
          />
        }
      }
    </main>
    <toasts.ToastList/>
    <tooltips.Tooltips/>
  </div>
}
