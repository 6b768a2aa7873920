// The contracts are kept only in this browser, so a file is the way to keep them safe or move them.
import browser
import icons { Icon }
import json
import locale
import uploads
import widgets/dialog
import widgets/menus
import widgets/toasts
import ../desk
import ../rules/agency { Agency, Outlook }

fn download() {
  Files.download(File([json.encode(desk.agency)], "revision-rounds-{desk.today()}.json"))
}

fn warning(outlook: Outlook) -> Text {
  names = locale.list(outlook.staying)
  others = "Every other contract in this browser is replaced."
  var text = match outlook.staying.size {
    0 => "It replaces every contract in this browser."
    1 => "{names} stays as it is, since it has a change order that the backup lacks. {others}"
    else =>
      "{names} stay as they are, since they have change orders that the backup lacks. {others}"
  }

  removed = locale.list(outlook.removed)
  match outlook.removed.size {
    0 => {}
    1 => text.add(" {removed} isn't in the backup, and will be removed.")
    else => text.add(" {removed} aren't in the backup, and will be removed.")
  }

  loses = "A contract that's replaced loses any estimates and answers that the backup lacks."
  if outlook.brings_orders {
    "{text} The backup brings in a change order, so this can't be undone. {loses}"
  } else {
    "{text} {loses}"
  }
}

action restore(file: File) {
  skip if running

  menus.close_popover()
  backup = json.try_decode<Agency>(await Files.read_text(file) else "") else {
    toasts.show("That isn't a backup of this board, so nothing was changed.", kind: :error)
    return
  }

  outlook = desk.agency.outlook(backup) catch _ { panic("an order can always be voided") }
  is_sure = await dialog.confirm(
    "Restore this backup?",
    detail: warning(outlook),
    accept: "Restore it",
    is_destructive: true,
  )
  if is_sure { desk.restore(backup, outlook) }
}

pub view BackupMenu() {
  <menus.Popover class="ghost icon" aria-label="Backups" data-tip="Backups" popup_label="Backups">
    view label() { <Icon name={icons.hard_drive_download}/> }
    <div class="stack">
      <p>"Your contracts are saved in this browser only, and nothing is sent anywhere."</p>
      <button on.click={download()}><Icon name={icons.download}/>"Download a backup"</button>
      <uploads.FileButton
        accept=".json"
        multiple={false}
        on.files={for file in value { restore(file) }}
      >
        <Icon name={icons.upload}/>"Restore a backup"
      </uploads.FileButton>
    </div>
  </menus.Popover>
}

pub view UnreadableAlert() {
  if desk.is_unreadable {
    <p class="alert danger" role="alert">
      "What this browser had saved can't be read, so this is the sample. Restore a backup to carry on."
    </p>
  }
}
