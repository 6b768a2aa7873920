import icons { Icon }
import widgets/shortcuts
import widgets/toasts
import widgets/tooltips
import ./desk
import ./dialogs
import ./views/board { Board }
import ./views/send_back { SendBackDialog }
import ./views/sheet { CardSheet }
import ./views/summary { Summary }
import ./views/undo_buttons { UndoButtons }

type Command = undo | redo

view Page() {
  var listener = shortcuts.Listener()
  live commands = [
    shortcuts.Command { id: Command.undo, label: "Undo", keys: "mod+z" },
    shortcuts.Command { id: Command.redo, label: "Redo", keys: "mod+shift+z" },
  ]

  <div
    class="page"
    on.keydown={match @listener.press(event, @commands) else return {
      :undo => desk.undo_change()
      :redo => desk.redo_change()
    }}
  >
    <header class="top-bar">
      <span class="logo"><Icon name={icons.iteration_cw}/>"Revision Rounds"</span>
      <div class="tools"><UndoButtons/></div>
    </header>
    <main>
      if desk.account is some(account) {
        <Summary contract={account.contract}/>
        <Board contract={account.contract}/>
        if dialogs.opened_card is some(id) and account.contract.deliverable(id) is some(card) {
          <CardSheet key={id} card={card} contract={account.contract}/>
        }
        if dialogs.question is some(question)
            and account.contract.deliverable(question.card) is some(card) {
          <SendBackDialog
            key={card.id}
            question={question}
            card={card}
            terms={account.contract.terms}
          />
        }
      }
    </main>
    <toasts.ToastList/>
    <tooltips.Tooltips/>
  </div>
}
