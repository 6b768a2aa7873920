# Revision Rounds Board

A board for an agency's account managers, on which the backward moves are the ones that matter. Drag a card back, say what changed and who asked, and the page decides who pays: an **included** revision, the agency's own fix to be **absorbed**, or **billable** extra work. It drafts the change order as you go.

It's a web page with no server, written in Stet. Stet's pages are experimental, and this one has only been tried in Chromium.

    stet run --watch    # serves it at http://127.0.0.1:8080 (needs Node 22.15 or later)
    stet release        # writes the site to site/dist

## Using it

A first visit opens a sample contract. Choose **Start your own** for a real one, and use the project's title to switch between them.

- **Board.** Drag a card, or focus its handle and use Space and the arrow keys. Reaching Client review delivers a new version. The arrows above the columns show where work has gone back, and the hours logged against those moves.
- **A card.** Click it to see its rounds and its history, log hours, record more feedback, sign off a stage, or correct an earlier answer.
- **Hours.** Every entry is listed with its class, to filter or to export.
- **Change orders.** The draft has every billable hour that isn't billed yet, and the history behind it. Waive a line, print it, copy it as text, or issue it.

Contracts are saved in this browser only. The button at the top right downloads a backup.

## How a change is judged

The first row that fits decides.

| What happened | It counts as | Its hours are |
|-|-|-|
| The agency made a mistake, whoever found it | Our fix | absorbed |
| The agency's own team asked | Our idea | absorbed |
| The client asked for something outside the brief | New scope | billable |
| The client went back on a sign-off or an approved version | After approval | billable |
| The client gave feedback before anything was delivered | Early feedback | included |
| The client gave the first feedback on a stage whose sign-off our fix had cleared | After our fix | included |
| The client gave feedback on a delivered version | That version's round | included while the contract's rounds last, and then billable |

The brief left some things open, and these are the choices made here.

- Rounds are counted for each deliverable, and only the last row uses one.
- The brief and the concept are approved only when someone signs them off. Going back to that stage, or before it, reopens it and clears the sign-off. A version that was once approved stays approved.
- Late feedback can name an earlier version, and joins that version's round.
- Correcting an answer or the terms classes past hours again, and can give a round back. That's refused if it would make billed hours free, until their order is voided.
- Waiving absorbs the hours that are on a line now. Later hours on the same change are billable.
- An issued order keeps its own rate and history, and each line is rounded to the cent. It can be voided but not undone. Its hours then return to the draft, which names the order that it replaces.
- Undo starts afresh when you issue an order, open another contract, reload, or change something in another tab.

## The rules, and how they're kept

The rules are in site/src/rules, which has no vars or views. These are **proved**, for every history:

- **Fixing the agency's own mistake never uses a client's round.** A deliverable's rounds are just what they'd be without the fix, and its hours are never billable.
- **All feedback on one delivered version is one round.** Two pieces of feedback that count toward rounds are in the same one exactly when they're about the same version.
- **Every logged hour has one class,** and the included, absorbed and billable totals add up to all the hours logged. A request is billable exactly when the table above says so.
- **No hour is billed twice.** In a contract's ledger, no entry is on two orders unless one is void. No order is ever dropped or rewritten, and a void one stays void. A draft has exactly the billable hours that aren't billed, and each line's hours are those of its own entries.
- **A reopening is noticed.** Sending a card back records each sign-off and approval that it goes back on.

That every billed hour is still billable, and that every hour belongs to some work, is **checked on every change**, and a change that breaks either is refused. Saved text and backups get that check too, and the one for hours that are on two orders.

The rest is **only tested**: prices and their rounding, that fair changes are accepted, saving, Undo, two tabs at once, and all that the page draws and says. Random histories are compared with a plain model, and page tests read back the figures, lists and drawings.

    stet prove --thorough
    stet test --thorough --scripts

The page can't know if the same afternoon is typed in twice, or billed from another browser. Restoring an old backup forgets the orders issued since, and warns you if there are any. If two tabs save within a few milliseconds of each other, one change can be lost.

## Stet's parts

It uses the look, icons, sortable, data_table, undo, uploads' file button, dialogs, menus, tabs, toasts, tooltips and shortcuts. The combobox is left out, since every list to pick from is short enough for a plain select. Stet has no part for charts, so the bars, the arrows and the history's map are drawn in CSS.
