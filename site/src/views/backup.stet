// The contracts are kept only in this browser, so a file is the way to keep them safe or move them.
import browser
import icons { Icon }
import json
import locale
import uploads
import widgets/dialog
import widgets/menus
import widgets/toasts
import ../desk
import ../rules/agency { Agency }
import ../words

fn download() {
  Files.download(File([json.encode(desk.agency)], "revision-rounds-{desk.today()}.json"))
}

fn warning(here: Agency, backup: Agency, missing: Size) -> Text {
  replaces = "It replaces every contract in this browser"
  if missing == 0 { return "{replaces}." }

  after = here.after_restoring(backup) catch _ { panic("an order can always be voided") }
  kept = after.accounts
    .filter(it => Agency(accounts: [it]).orders_missing_from(backup) > 0)
    .map(it => it.contract.terms.project)
  exceptions = if kept.is_empty() {
    ""
  } else {
    " except {locale.list(kept)}, whose hours would be billed twice"
  }

  lost = here.orders_missing_from(after)
  outcome = if lost == 0 { "No order" } else { lost.with_noun("order", "orders") }
  "It lacks {words.issued_orders(missing)}. {replaces}{exceptions}. {outcome} will be forgotten."
}

action restore(file: File) {
  skip if running

  backup = json.try_decode<Agency>(await Files.read_text(file) else "") else {
    toasts.show("That isn't a backup of this board, so nothing was changed.", kind: :error)
    return
  }

  missing = desk.agency.orders_missing_from(backup)
  is_sure = await dialog.confirm(
    "Restore this backup?",
    detail: warning(desk.agency, backup, missing),
    accept: "Restore it",
    is_destructive: true,
  )
  if is_sure { desk.restore(backup, missing) }
}

pub view BackupMenu() {
  <menus.Popover class="ghost icon" aria-label="Backups" data-tip="Backups" popup_label="Backups">
    view label() { <Icon name={icons.hard_drive_download}/> }
    <div class="stack">
      <p>"Your contracts are saved in this browser only, and nothing is sent anywhere."</p>
      <button on.click={download()}><Icon name={icons.download}/>"Download a backup"</button>
      <uploads.FileButton
        accept=".json"
        multiple={false}
        on.files={for file in value { restore(file) }}
      >
        <Icon name={icons.upload}/>"Restore a backup"
      </uploads.FileButton>
    </div>
  </menus.Popover>
}

pub view UnreadableAlert() {
  if desk.is_unreadable {
    <p class="alert danger" role="alert">
      "What this browser had saved can't be read, so this is the sample. Restore a backup to carry on."
    </p>
  }
}
