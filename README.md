# Revision Rounds Board

A board for an agency's account managers, on which the backward moves are the ones that matter. Drag a card back, say what changed and who asked, and the page decides who pays: an **included** revision, the agency's own fix to be **absorbed**, or **billable** extra work. It drafts the change order as you go.

It's a web page with no server, written in Stet. Stet's pages are experimental, and this one has only been tried in Chromium.

    stet run --watch    # serves it at http://127.0.0.1:8080 (needs Node 22.15 or later)
    stet release        # writes the site to site/dist

## Using it

A first visit opens a sample contract. Choose **Start your own** for a real one, and use the project's title to switch between them, or to archive one or bring it back.

- **Board.** Drag a card, or focus its handle and use Space and the arrow keys. Reaching Client review delivers a new version. The arrows above the columns show where work has gone back, and the hours logged against those moves.
- **A card.** Click it to see its rounds and its history, log hours, send an estimate, record more feedback, sign off a stage, or correct an earlier answer. Once it has a request, Spent on is blank each time it's opened, and hours are refused until you choose, or record a change there.
- **Hours.** Every entry is listed with its class, to filter or to export. One that's split, such as partly billed and partly held, has a row for each part.
- **Change orders.** The draft has every billable hour that isn't billed yet or held, and the history behind it. Waive a line, print it, copy it as text, or issue it. Estimates are listed beside the orders.

Contracts are saved in this browser only, in the area that outlasts a crash. The button at the top right downloads a backup. Earlier builds judge every request by their own rules, and may not find or be able to read what this one saves, so keep a backup from before an upgrade. One from before estimates would drop them, and bill held hours. One that puts our own ideas on orders would show them on every order, and once it has saved, they'd stay there. One from before agreed amounts would do the same with our notes on hours, and with a reduced line's full price.

## How a change is judged

The first row that fits decides.

| What happened | It counts as | Its hours are |
|-|-|-|
| The agency made a mistake, whoever found it | Our fix | absorbed |
| The agency's own team asked | Our idea | absorbed |
| The client asked for something outside the brief | New scope | billable |
| The client went back on a sign-off, or on an approved version or one before it | After approval | billable |
| The client gave feedback before anything was delivered | Early feedback | included |
| The client gave feedback on a stage whose sign-off our fix had cleared | After our fix | included |
| The client gave feedback on a delivered version | That version's round | included while the contract's rounds last, and then billable |

- **A version that only delivers our fix counts as the one before it.** That's when every request since the previous delivery that went to, or stayed in, Brief, Concept or Production was Our fix. It keeps its number, but the two share one round, or it's After approval if that one was approved. This carries through several in a row.
- **A sign-off's verdict stands for the rest of the client's feedback.** Once feedback is After approval or After our fix because of a stage's sign-off, so is further feedback to that stage or before it, until the next delivery or that stage's next sign-off. Where a note goes back on several, each stage keeps its own verdict, and After approval wins. After our fix waits for its first feedback, however many versions that takes, unless new scope or our own idea goes back to that stage first.
- **Requests that were saved before those two rules are judged without them,** even after a correction. New requests on the same card follow them. But if saved feedback gave a fix's version a round of its own, more feedback on that version joins it, so that one version never has two rounds.

The brief left some things open, and these are the choices made here.

- Rounds are counted for each deliverable, and only the last row uses one.
- The brief and the concept are approved only when someone signs them off. Going back to that stage, or before it, reopens it and clears the sign-off. A version that was once approved stays approved.
- Late feedback can name an earlier version, and joins that version's round, unless it or a later one has been approved.
- Correcting an answer or the terms classes past hours again, and can give a round back. That's refused if it would make billed hours free, until their order is voided.
- Waiving absorbs the hours that are on a line now, and any that are held behind them. Later hours on the same change are billable.
- An issued order keeps its own rate and history, and each line is rounded to the cent. It can be voided, and neither issuing nor voiding can be undone. Its hours then return to the draft, as far as any estimate allows, and the draft names the order that it replaces.
- If the browser can't save, an order isn't issued, voided or restored. Other work stays on the page with a warning, and goes with the next save. If another tab saves first, that work can't be saved, and this tab has to be reloaded. Download a backup first to keep a record of it.
- Voiding, answering an estimate, deleting a contract, correcting an answer and editing the terms are refused if another tab has changed that same thing since you opened it.
- Saved text that can't be read is reported until the next save. It's then kept in the browser as `agency.unread`, which the page has no way to show.
- A press of Undo or Redo shows the contract that it changes, unless it archives or deletes it. Only a restore can change several, or one that stays archived. Undoing or redoing it shows one that it changed, if any is out of the archive, and keeps to the one that's showing if it can.
- Undo starts afresh when you issue or void an order, restore a backup that brings one in, open or bring back another contract, reload, or change something in another tab.

## Our own ideas and notes stay off the order

The history on the draft, and on an order that's issued from it, is for the client. It's the same on the screen, in print and as text, and the draft follows a correction at once.

- An Our idea request that didn't move the card is left out.
- One that sent the card back keeps its date and its arrow, and says only "Back to Concept for our own work, at no charge", naming the stage that it went to.
- Every other row stays, in the same order. That includes Our fix, whoever found the mistake.
- A line lists each entry's date and hours, without its note. The copied text has only the line's total hours.
- The board, the open card, Hours and its export are ours, and show everything. So does a backup, which has each order's cards in full.

**An order that was issued before these rules still shows our ideas, or our notes on hours,** since an issued order is never rewritten. To send one without them, void it and issue the draft that replaces it.

## Estimates

An estimate quotes hours for one or more of a card's billable requests. Each figure is for that request's whole work, including hours already logged or billed. It's numbered from EST-001 in each contract, is priced at that day's rate, and reads the same whatever changes later. The page sends nothing itself, so print it or copy it for the client.

- **Answers.** A Sent estimate becomes Agreed, with who agreed and when, or Declined, or Withdrawn. A request can be on only one Sent estimate, so to revise a figure, send another. It can't be sent or agreed if its hours or its amount for a request are below what's already billed on that request. Undo takes back sending or answering.
- **Agreed hours** are those on a request's latest Agreed estimate, or zero if it only has Sent or Declined ones. Its billed hours use them up first, and then its unbilled hours, in the order they were logged. Waived hours use up nothing, and voiding an order frees its room.
- **Held hours** are those that don't fit, even if that's part of an entry. They're still billable, but are on no order and outside Not yet billed, until there's room. They can be waived by themselves. The form for hours says how many would be held, and never refuses them for that.
- **Agreed hours are billed at their estimate's rate,** and the order's line names the rate, the estimate and who agreed. The currency can't change while an estimate is Sent or Agreed.
- **The agreed amount** is the one on a request's latest Agreed estimate. Its line in the draft is at most that, less its lines on orders that aren't void, and never below zero. Its hours and rate stay the same, and a line that's reduced says why: "Limited to the $640.00 agreed, less $500.00 already billed."
- **While a request is free,** after a correction or new terms, its estimates have no effect on its hours. They apply again if it becomes billable.
- An entry that's billed even in part can't be removed, and a card with an estimate can't be deleted.

The ticket left some things open, and these are the choices made here.

- A withdrawn estimate keeps its number and its page, but counts as never sent, so it doesn't stop its card being deleted.
- "The order they were logged" is the order they were entered in, whatever their dates.
- A revised estimate's rate applies to all of the request's hours that aren't billed yet. Issued orders keep theirs.
- Voiding an order doesn't change a later one that was reduced because of it. The hours that come back are priced at the agreed rate, so the request can come to less than was agreed.
- A line that's reduced to nothing is still issued, and its hours count as billed.
- A request's **used** hours are those that are billed or in the draft.
- An estimate for a request that has become free still awaits its answer, and can be given one.
- Taking a waiver back takes back all that's waived on that request. Removing an entry removes all of its parts.
- An estimate is saved, undone and restored like any other work, and not kept as an order is. So restoring an older backup loses later estimates and answers, unless the contract stays for an order, and their numbers are used again. A restore's question always warns of that loss.

## No order is forgotten

- A contract with an order, even a void one, is archived and not deleted. It's listed apart, goes into backups, and can't be changed until it's brought back.
- A restore asks first, and names each contract that stays as it is because it has an order that the backup lacks. Nothing is taken from the backup's copy of that contract, not even an order that was issued in another browser. Every other contract is replaced by the backup's, but a void order stays void.
- The question also names each contract that will be removed because the backup doesn't have it, even the sample. If another tab changes that list while it's asking, the restore is refused.
- The order that the sample comes with isn't counted, even once the sample has a real client.

**Which contracts are the same?** A new contract has a random id, so the page can always tell. The sample, and contracts from earlier builds, were numbered from 1 in each browser. Two of those are one contract if they have the same number, and also the same project and client, or some logged hours or an order in common.

That rule has two limits. Different old contracts that match in this way are taken as one, so if the one here stays, the backup's isn't restored, and if it doesn't, it's replaced without being named as removed. (If two here match one in the backup, each that has no order is named.) And an old contract that has been renamed, and has no hours or order in common with its backup, comes back as a second contract.

## The rules, and how they're kept

The rules are in site/src/rules, and what an order or a history says is in the files site/src/*_text.stet. The rules below are **proved**, for calls that finish. The proofs stop short of the screen: that a button calls the right rule, and all that the page draws, prints or copies, are only tested.

**Rounds**

- **Our own fix never uses a round, and is never billable.** A version that only delivers it counts as the one before, so a card has just the rounds that it would have had without its fixes, even after a correction.†
- **All feedback on one delivered version is at most one round.** Two versions share a round only if they count as one. If they do count as one, they always share it.† A card counts just the rounds that its requests are in, never more than its versions, and lists each request once, under its own verdict.
- **A request is billable exactly when "How a change is judged" says so.**
- **A reopening is noticed.** Sending a card back records each sign-off and approval that it goes back on.
- **A correction edits only that request's answers.** Its verdict, and those of later requests, can change as a result.
- **The open card's history has a row for every step,** with each request's verdict, note and what it reopened. Every request has a step.†

† This sentence is proved of cards that today's code has made and changed. It doesn't cover a card with a request from an earlier build, and isn't checked when a saved card is read back.

**Hours**

- **Every logged hour has one class,** and a contract's and a card's totals for each class are the sums of their hours. Agreed work is included, and a waived charge is absorbed.
- **No hour is billed twice in a contract.** Orders that aren't void, and any waiver, never take more of an entry than was logged. The draft has exactly the billable hours that aren't billed, waived or held, and issuing files just the draft that you read.
- **Every billable hour is in just one place:** held, in the draft, or on one order that isn't void. The draft takes what fits, in the order it was logged, and the rest is held.
- **Only an entry's waiver can be edited.** Removing an entry removes no other, and is refused if any of it is billed. Undo and a restore can also take away hours that aren't billed.

**Estimates**

These are about the estimates that a contract has at the time. Undo and a restore can take one away, or its answer.

- **Once a request has an estimate, no new order takes it past its agreed hours, or charges any rate but the agreed one.** Both come from its latest Agreed estimate, and until it has one it's on no new order. A request with no estimate, or only withdrawn ones, is charged the contract's rate.
- **Once a request has an agreed amount, no new order takes what's billed on it past that amount.** If an earlier build's orders had already gone past it, a new one adds nothing. A line is reduced no more than that needs, and just the lines that are reduced give a reason.
- **Sending or answering an estimate changes no verdict and no count of rounds.** It leaves the terms, the cards, the logged hours and the orders as they were.
- **An estimate can be sent only for billable requests, and only its answer ever changes.** It's answered once, no request is on two Sent ones, and one for fewer hours or less money than a request has been billed can't be sent or agreed. Its lines add up to its total, at its own rate.

**Orders**

- **An order's lines add up to its total.** Each request that it bills has one line, with its card's title, its note and just its own hours, at its agreed rate or else the order's, rounded to the cent, and limited by any agreed amount.
- **Each line is billable by the order's own copy of the terms and the card.** That copy includes our ideas, so the history that the client reads may not show why.
- **No order that you issue shows the note or the name on one of our own ideas.** Its history's rows are the same whatever those say, and each line is for something that the client asked for. An idea that moved the card has just its fixed words, one that didn't is left out, and the other rows are whole, in order, and join up. This goes by the answers when the order was issued, and isn't so of an order from an earlier build. The client does read the note on Our fix.
- **On an order that you issue, the entries that a line lists have no notes.** That isn't so of an order from an earlier build. That nothing else on an order shows a note on hours is only tested.
- **No order that you've issued is lost or rewritten,** even by deleting, Undo, Redo or a restore. Only its status can change. A void one stays void, but Undo or a restore can take Accepted back to Issued.

**Contracts and backups**

- **A restore leaves a contract just as it is if the backup lacks one of its orders.** It never brings in a copy of that contract that has an order's hours without the order, unless that order is void.
- **A restore removes only the contracts that were listed for its question.** Every other is still there, as it was or as the backup has it, going by "Which contracts are the same?". That the question shows that list, and that the list has no more than it should, are only tested.
- **Undo and Redo put back just the state that they're given,** apart from void orders, and so does a restore for the contracts that it replaces.
- **Archiving changes nothing else, and an archived contract can't be edited.** A restore can still replace it.
- **The page deletes a contract or restores a backup only after a yes in a dialog.** Only seven short functions in desk.stet can change the saved contracts. That the yes is applied to what it asked about is only tested.
- **No two contracts have one id,** and nor do two cards in a contract.

Three rules are **checked on every change**, which is refused if it breaks one: every billed hour is still billable, every hour belongs to some work, and an estimate keeps its card and its currency. Saved text and backups get those checks too, and those for repeated ids, for hours that are on two orders, for a request on two Sent estimates, and for an order whose history doesn't bear it out.

The rest is **only tested**:

- the hours on an arrow or a group of requests, the totals of held and used hours, the money billed so far, and the class on each row of Hours
- a line's reason, dates and words about its estimate and its limit, who a history says asked, and which void orders an order says it replaces
- that fair changes and restores are accepted, and that a restore keeps a contract only when it must
- waiving, which work the form for hours offers, and its warning about held hours
- saving, saves that fail, two tabs at once, when Undo starts afresh, and that Undo and Redo show the contract that they change
- that what earlier builds saved is found, and keeps its verdicts and its orders' amounts

Random histories of several cards, with late feedback, corrections, new terms, estimates, waivers and removed hours, are compared with a plain model after every step, and some begin under the earlier rules. Random runs of backups are passed between two browsers, and random runs of archiving and deleting are undone and redone on the page. Page tests read back the figures, lists and drawings, and compare random histories on the screen with their copied text. They only imitate a crash, and a real one was tried by hand.

    stet prove --thorough
    stet test --thorough --scripts

The page can't know if the same afternoon is typed in twice, or billed from another browser. If two tabs save within a few milliseconds of each other, one change can be lost.

## Stet's parts

It uses the look, icons, sortable, data_table, undo, uploads' file button, dialogs, menus, tabs, toasts, tooltips and shortcuts. The combobox is left out, since every list to pick from is short enough for a plain select. Stet has no part for charts, so the bars, the arrows and the history's map are drawn in CSS.
