import icons { Icon }
import widgets/dialog
import widgets/shortcuts
import widgets/tabs
import widgets/toasts
import widgets/tooltips
import ./desk
import ./dialogs
import ./rules/agency
import ./rules/contract { Contract }
import ./screens { Screen }
import ./views/backup { BackupMenu, UnreadableAlert }
import ./views/board { Board }
import ./views/contracts { NoContracts, SampleBanner }
import ./views/hours { HoursScreen }
import ./views/orders { OrdersScreen }
import ./views/send_back { SendBackDialog }
import ./views/sheet { CardSheet }
import ./views/summary { Summary }
import ./views/terms_dialog { TermsDialog }
import ./views/undo_buttons { UndoButtons }

// Once they're in their area, the saved contracts change only by way of desk.save. A contract
// is deleted, or a backup restored, only after a yes.
claim never uses Storage.set except [desk.save, desk.choose, desk.settle_area]

claim never uses desk.save except [
  desk.change,
  desk.add_contract,
  desk.delete_contract,
  desk.archive,
  desk.bring_back,
  desk.retrace,
  desk.restore,
]

claim never uses agency.Agency.replace except [desk.retrace]
claim never uses agency.Agency.restore except [desk.restore]
claim never uses agency.Agency.delete except [desk.delete_contract]
claim before desk.restore(_, _) { dialog.confirm returned true }
claim before desk.delete_contract(_) { dialog.confirm returned true }

view Page() {
  var listener = shortcuts.Listener()
  live commands = [
    shortcuts.Command { id: desk.Way.undo, label: "Undo", keys: "mod+z" },
    shortcuts.Command { id: desk.Way.redo, label: "Redo", keys: "mod+shift+z" },
  ]

  <div class="page" on.keydown={desk.retrace(@listener.press(event, @commands) else return)}>
    <header class="top-bar">
      <span class="logo"><Icon name={icons.iteration_cw}/>"Revision Rounds"</span>
      if desk.account is not none {
        <tabs.Tabs
          id="screens"
          class="screens"
          aria-label="Screens"
          items={Screen.all}
          selected={screens.current}
          on.select={screens.show(value)}
        >
          view label(screen) { {screen.title} }
        </tabs.Tabs>
      }
      <div class="tools"><UndoButtons/><BackupMenu/></div>
    </header>
    if desk.account?.is_sample else false { <SampleBanner/> }
    <main>
      <UnreadableAlert/>
      if desk.account is some(account) {
        <Workspace key={account.id} contract={account.contract}/>
      } else {
        <NoContracts/>
      }
    </main>
    if dialogs.terms_purpose is some(purpose) { <TermsDialog key={purpose} purpose={purpose}/> }
    <dialog.ConfirmDialog/>
    <toasts.ToastList/>
    <tooltips.Tooltips/>
  </div>
}

view Workspace(contract: Contract) {
  <Summary contract={contract}/>
  <tabs.Panel id="screens" class="screen">
    match screens.current {
      :board => <Board contract={contract}/>
      :hours => <HoursScreen contract={contract}/>
      :orders => <OrdersScreen contract={contract}/>
    }
  </tabs.Panel>
  if dialogs.opened_card is some(id) and contract.deliverable(id) is some(card) {
    <CardSheet key={id} card={card} contract={contract}/>
  }
  if dialogs.question is some(question) and contract.deliverable(question.card) is some(card) {
    <SendBackDialog key={card.id} question={question} card={card} terms={contract.terms}/>
  }
}
