# Revision Rounds Board

A board for an agency's account managers, on which the backward moves are the ones that matter. Drag a card back, say what changed and who asked, and the page decides who pays: an **included** revision, the agency's own fix to be **absorbed**, or **billable** extra work. It drafts the change order as you go.

It's a web page with no server, written in Stet. Stet's pages are experimental, and this one has only been tried in Chromium.

    stet run --watch    # serves it at http://127.0.0.1:8080 (needs Node 22.15 or later)
    stet release        # writes the site to site/dist

## Questions for the owner

- **Should the page remember the orders of a contract that has gone?** It doesn't. Delete a contract, or restore a backup that lacks its billed hours altogether, and then restore one from just before an order: those hours are offered again with no warning, as they would be in a new browser. Undoing a restore that brought orders in offers theirs too, after a warning. A forgotten order's number is used again. The alternative is to archive a contract that has orders, and never delete it.
- **Who pays for feedback on a stage that our own fix reopened?** Without the fix it would be After approval, and use no round, so it uses none here. It's included, and not billed, since the client is answering our rework, and a card that's back in Concept can't take feedback anywhere later. That covers one request for each sign-off, and ends if the stage is signed off again. Otherwise it waits, so feedback several versions later is free even when the rounds have run out. To bill it, move `after_our_fix` to the billable row of `Verdict.class`, and change its claims and wording to match.
- **Should feedback on the version that delivers a fix open a round?** It does, like feedback on any new version, even if the version before it was approved. So a client who sends some feedback before our fix is delivered, and the rest after, uses two rounds.
- **Should late feedback on v1 be billed once v3 is approved?** It is, as After approval, since it changes approved work. The alternative is that it joins v1's round.

## Using it

A first visit opens a sample contract. Choose **Start your own** for a real one, and use the project's title to switch between them.

- **Board.** Drag a card, or focus its handle and use Space and the arrow keys. Reaching Client review delivers a new version. The arrows above the columns show where work has gone back, and the hours logged against those moves.
- **A card.** Click it to see its rounds and its history, log hours, record more feedback, sign off a stage, or correct an earlier answer. Once it has a request, Spent on is blank each time it's opened, and hours are refused until you choose, or record a change there.
- **Hours.** Every entry is listed with its class, to filter or to export.
- **Change orders.** The draft has every billable hour that isn't billed yet, and the history behind it. Waive a line, print it, copy it as text, or issue it.

Contracts are saved in this browser only, in the area that outlasts a crash. The button at the top right downloads a backup. Builds that saved in the local area can't see them there, so take a backup before going back to one.

## How a change is judged

The first row that fits decides.

| What happened | It counts as | Its hours are |
|-|-|-|
| The agency made a mistake, whoever found it | Our fix | absorbed |
| The agency's own team asked | Our idea | absorbed |
| The client asked for something outside the brief | New scope | billable |
| The client went back on a sign-off, or on an approved version or one before it | After approval | billable |
| The client gave feedback before anything was delivered | Early feedback | included |
| The client gave the first feedback on a stage whose sign-off our fix had cleared | After our fix | included |
| The client gave feedback on a delivered version | That version's round | included while the contract's rounds last, and then billable |

The brief left some things open, and these are the choices made here.

- Rounds are counted for each deliverable, and only the last row uses one.
- The brief and the concept are approved only when someone signs them off. Going back to that stage, or before it, reopens it and clears the sign-off. A version that was once approved stays approved.
- Late feedback can name an earlier version, and joins that version's round, unless it or a later one has been approved.
- Correcting an answer or the terms classes past hours again, and can give a round back. That's refused if it would make billed hours free, until their order is voided.
- Waiving absorbs the hours that are on a line now. Later hours on the same change are billable.
- An issued order keeps its own rate and history, and each line is rounded to the cent. It can be voided, and neither issuing nor voiding can be undone. Its hours then return to the draft, which names the order that it replaces.
- A void order stays void when you restore a backup from before it was voided, as long as its contract is still here.
- Restoring a backup asks first, and says how many of your orders it lacks. A contract stays as it is here if the backup would leave such an order's hours to be billed again. Any other order that it lacks is forgotten. Undo and Redo ask too if they'd lose any, as they can after a restore or a deleted contract. The order that the sample comes with isn't counted.
- If the browser can't save, an order isn't issued, voided or restored. Other work stays on the page with a warning, and goes with the next save. If another tab saves first, that work can't be saved, and this tab has to be reloaded. Download a backup first to keep a record of it.
- Voiding, deleting a contract, correcting an answer and editing the terms are refused if another tab has changed that same thing since you opened it.
- Saved text that can't be read is reported until the next save. It's then kept in the browser as `agency.unread`, which the page has no way to show.
- Undo starts afresh when you issue or void an order, open another contract, reload, or change something in another tab.

## The rules, and how they're kept

The rules are in site/src/rules, which has no vars or views. These are **proved**, for calls that return, and each says where its proof stops.

- **Fixing the agency's own mistake never uses a client's round.** A fix is in no round, and its hours are never billable. A card's rounds are just those of its history with every fix struck out, and with what each request reopens worked out again. That holds after any correction too. The versions stay as they were delivered. This is proved of cards that are made and changed by today's code, and isn't checked of saved ones. Requests that were saved before After our fix existed keep the verdicts that they had.
- **All feedback on one delivered version is one round.** Two pieces of feedback that count toward rounds are in the same one exactly when they're about the same version. The rounds that a card counts are just those that its requests are in, and are never more than its versions. Its groups have each request once, under its own verdict.
- **A correction changes just that request's answers.**
- **Every logged hour has one class,** and a contract's and a card's totals for each class are the sums of their entries. Agreed work is included, and a waived charge is absorbed. No two cards or contracts have one id. A request is billable exactly when the table above says so. The ledger changes nothing about an entry but its waiver, and removes only the unbilled one that it's asked to. The hours on an arrow or a group are only tested.
- **No hour is billed twice in a contract's ledger.** No entry is on two orders unless one is void. A draft has exactly the billable hours that aren't billed, and issuing files just the draft that was read.
- **A restore never loses one of a contract's orders and leaves its hours there to bill.** That covers the orders that are here at the time, and not Undo or Redo.
- **An order is never dropped or rewritten, and a void one stays void,** by any change but deleting its contract, Undo, Redo or a restore. The last three put back just what they're given, except that an order that's void here stays void, and that a restore may leave a contract alone if the backup lacks one of its orders. That it does so only when it must is only tested. They lose no order unless they're told that they may, apart from the one that the sample comes with. How many they'd lose is only tested. Nothing is remembered of an order once it's been lost.
- **The page loses an order of yours only after a yes in a dialog.** That covers every handler, given that five short functions in desk.stet, which alone may change the saved contracts, call the rules. That they do, what the dialog says, and that the yes is applied to what it asked about, are only tested. So is moving the contracts out of the local area.
- **An order's lines add up to its total.** Each piece of work has one line, with its own card's title, its own note and just its own hours, at the order's rate and rounded to the cent. The order's own history and terms show each of them to be billable. The reason and the dates on a line, and how it's drawn or copied, are only tested.
- **A reopening is noticed.** Sending a card back records each sign-off and approval that it goes back on.

That every billed hour is still billable, and that every hour belongs to some work, is **checked on every change**, and a change that breaks either is refused. Saved text and backups get that check too, and those for repeated ids, for hours that are on two orders, and for an order whose history doesn't bear it out.

The rest is **only tested**: that a contract accepts fair changes and restores, waiving, saving and saves that fail, when Undo starts afresh, two tabs at once, and all that the page draws and says. Random histories of several cards, with late feedback, corrections, new terms, waivers and removed hours, are compared with a plain model after every step. Page tests read back the figures, lists and drawings. They only imitate a crash, and a real one was tried by hand.

    stet prove --thorough
    stet test --thorough --scripts

The page can't know if the same afternoon is typed in twice, or billed from another browser. If two tabs save within a few milliseconds of each other, one change can be lost.

## Stet's parts

It uses the look, icons, sortable, data_table, undo, uploads' file button, dialogs, menus, tabs, toasts, tooltips and shortcuts. The combobox is left out, since every list to pick from is short enough for a plain select. Stet has no part for charts, so the bars, the arrows and the history's map are drawn in CSS.
