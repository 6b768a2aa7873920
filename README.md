# Revision Rounds Board

This is a board for an agency's account managers, who lose money when work keeps coming back from the client. When you move a card backward, the page asks what changed and who asked, and decides who pays. The hours are *included* in the fee, *absorbed* by the agency, or *billable* as extra work. The page drafts a change order for the billable ones as you go.

It's a web page with no server, written in Stet. Stet's pages are experimental, and this one has only been tried in Chromium.

## From a new contract to an issued order

You need Stet, and Node 22.15 or later. Run this, and open http://127.0.0.1:8080.

    stet run --watch

1. A first visit shows a sample contract. Choose "Start your own". Enter Atlas as the project, Map Museum as the client and Northlight as your agency, with 1 round per deliverable and a rate of 100. Choose "Save".
2. Type Poster in "New deliverable", press Enter, and click the new card. Choose "Move to Concept", "Move to Production" and "Deliver v1".
3. Choose "Record a change", and type "Make it warmer". Pick "The client" and "Feedback", enter 3 in "Hours spent so far", and choose "Send back". That's Round 1, which is included.
4. Choose "Deliver v2". Record "The date is wrong" from the client in the same way, but as "Our mistake", with 1 hour. That's Our fix, which is absorbed.
5. Choose "Deliver v3". Record the client's feedback "Try it in blue", with 2 hours. That's Extra round 2, which is billable.
6. Close the card. The top of the page shows 3 h included, 1 h absorbed, 2 h billable and $200.00 not yet billed.
7. Choose "Not yet billed" to see the draft. It has one line, "Poster: Try it in blue", for 2 h and $200.00, with the card's history below it.
8. Choose "Issue CO-001", and then "Issue it". The page now shows $200.00 billed so far, and $0.00 not yet billed. The page sends nothing itself, so print the order or copy it as text for the client.

## Finding your way around

- On the Board, drag a card, or focus its handle and use Space and the arrow keys. The arrows above the columns show where work has gone back, and the hours logged against those moves.
- Open a card to see its rounds and history, log hours, send an estimate, sign off a stage or correct an answer.
- Hours lists every entry with its class, to filter or export. An entry that's split, such as partly billed and partly held, has a row for each part.
- Change orders has the draft, the issued orders and the estimates.
- The project's title is a menu that switches between contracts, and archives one or brings it back.
- Contracts are saved only in this browser, in an area that outlasts a crash. The button at the top right downloads or restores a backup.

## The rules

What's in **bold** is proved, and the rest is [only tested](#what-is-proved-and-what-is-only-tested). "We" and "our" mean the agency, and a *request* is one recorded change.

### How a request is judged

The first row that fits decides. **A request is billable exactly when this table says so.**

| What happened | It counts as | Its hours are |
|-|-|-|
| We made a mistake, whoever found it | Our fix | absorbed |
| Our own team asked | Our idea | absorbed |
| The client asked for something outside the brief | New scope | billable |
| The client went back on a sign-off, or on an approved version or one before it | After approval | billable |
| The client gave feedback before anything was delivered | Early feedback | included |
| The client gave feedback on a stage whose sign-off our fix had cleared | After our fix | included |
| The client gave feedback on a delivered version | That version's round | included while the contract's rounds last, and then billable |

- Reaching Client review delivers a new version. Rounds are counted for each card, and only the table's last row uses one.
- **All feedback on one version is at most one round.** Late feedback can name an earlier version, and joins its round unless it or a later one has been approved.
- **Our fix never uses a round. A card has just the rounds that it would have had without its fixes, even after a correction.**†
- So a version that only delivers our fix keeps its number, but counts as the one before it, even through several in a row. That's when every request since the previous delivery that went to, or stayed in, Brief, Concept or Production was Our fix. Feedback on it is After approval if the one before was approved. **Two versions share a round just when they count as one.**†
- The brief and the concept are approved only when someone signs them off. Going back to that stage, or before it, clears the sign-off, but an approved version stays approved. **A request records each sign-off and approval that it goes back on.**
- Once a stage's sign-off makes feedback After approval or After our fix, further feedback to that stage or before it is judged alike, until the next delivery or that stage's next sign-off. Where feedback goes back on several stages, each keeps its own verdict, and After approval wins. After our fix waits for its first feedback, however many versions that takes, unless new scope or our idea goes back to that stage first.
- **A card counts just the rounds that its requests are in, never more than its versions, and lists each request once, under its own verdict. Its history has a row for every step, with each request's verdict, note and what it reopened. Every request has a step.**†
- **A correction edits only that request's answers.** Like new terms, it classes past hours again, and can change later verdicts or give a round back. Either is refused if it would make billed hours free, until their order is voided.

### Hours

- **Every logged hour has one class, and a contract's and a card's totals are the sums of their hours. The work that was first agreed is included, and a waived charge is absorbed.**
- **No hour is billed twice in a contract, or both billed and waived. Each billable hour is either held, in the draft, or on one order that isn't void. The draft has exactly those that aren't billed, waived or held.**
- Once a card has a request, "Spent on" is blank each time that you open it. Hours are refused until you choose, or record a change there.
- Waiving a line absorbs the hours that are on it now, and any that are held behind them. Later hours are billable. Taking a waiver back takes back all that's waived on that request.
- **Only an entry's waiver can be edited. Removing an entry removes all of it and no other, and is refused if any of it is billed.** Undo and a restore can also take away unbilled hours.

### Estimates

An estimate quotes hours for one or more of a card's requests, for you to print or copy for the client. Each figure is for the request's whole work, including hours already logged or billed. Estimates are numbered from EST-001 in each contract.

- **An estimate is only for billable requests, and its lines add up to its total, at that day's rate. A request is on only one Sent estimate at a time,** so revise a figure by answering that one and sending another.
- **Only an estimate's answer ever changes, and only once.** It becomes Agreed, with who agreed and when, or Declined, or Withdrawn. A withdrawn one keeps its number and its page, but counts as never sent.
- **It can't be sent or agreed for fewer hours, or less money, than a request has been billed.**
- **Sending or answering one leaves the terms, cards, logged hours and orders as they were, and so changes no verdict or round.**
- **A request's agreed hours, rate and amount are those on its latest Agreed estimate. If it only has Sent or Declined ones, it has no agreed hours.**
- **No new order takes a request with an estimate past its agreed hours. Billed hours use those up first, and then unbilled ones, in the order that they were entered, whatever their dates.** Waived hours use up nothing, and voiding an order frees its room. The card calls hours *used* if they're billed or in the draft.
- Hours that don't fit are *held* until there's room, even if that's part of an entry. They're still billable, but are outside "Not yet billed", and can be waived by themselves. The form for hours says how many would be held, and never refuses them for that.
- **A new order charges the agreed rate for all of a request's hours on it, or the contract's rate if the request has no estimate.** An agreed line names the rate, the estimate and who agreed.
- **No new order takes what's billed on a request past its agreed amount. A line is reduced no more than that needs, and never below zero, and just the reduced lines give a reason,** such as "Limited to the $640.00 agreed, less $500.00 already billed." Its hours and rate stay the same. A line that's reduced to nothing is still issued, and its hours count as billed.
- While a correction or new terms make a request free, its estimates have no effect on its hours, though a Sent one can still be answered. They apply again if it becomes billable.
- A card with an estimate can't be deleted, and the currency can't change while one is Sent or Agreed.

### Change orders

- **Issuing files just the draft that you read. Each request on it has one line, with its card's title, its note and its own hours. Each line is rounded to the cent, and they add up to the total.**
- **Each line is billable by the order's own copy of the terms and the card.**
- **No order that you've issued is lost or rewritten, even by deleting, Undo, Redo or a restore. Only its status can change, and a void one stays void.** Undo or a restore can take Accepted back to Issued.
- Voiding an order returns its hours to the draft, as far as any estimate allows, and the draft names the order that it replaces.

An order is for the client, and its history is the same on the screen, in print and as text. The draft follows a correction at once, and an issued order goes by the answers when it was issued.

- **No new order shows the note or the name on one of our ideas, and each line is for something that the client asked for.**
- **An idea that didn't move the card is left out. One that did keeps its date and its arrow, and says only "Back to Concept for our own work, at no charge", with the stage that it went to. The other rows are whole, in order, and join up.** So the client does read the note on Our fix, whoever found the mistake.
- **The entries that a new order's line lists have no notes.** They show their dates and hours, and the copied text has only the line's total.
- The board, the open card, Hours, its export and a backup are ours, and show everything. A backup has each order's cards in full.

### Contracts and backups

- **No two contracts have one id, and nor do two cards in a contract.**
- A contract with an order, even a void one, is archived and not deleted. The order that the sample comes with never counts, here or in a restore, even once the sample has a real client.
- **Archiving changes nothing else, and an archived contract can't be edited.** It's listed apart until it's brought back, and goes into backups. A restore can still replace it.
- **The page deletes a contract or restores a backup only after a yes in a dialog.**
- **A restore leaves a contract just as it is if the backup lacks one of its orders. It never brings in a copy that has an order's hours without the order, unless that order is void.** Nothing is taken from the backup's copy, not even an order that was issued in another browser.
- **Every other contract becomes just what the backup has, apart from void orders. One that the backup doesn't have is removed, but only if it was listed for the question.**
- The question names each contract that stays, and each that will be removed, even the sample. If another tab changes those lists while it's asking, the restore is refused.
- A new contract has a random id, by which a restore knows it. The sample is number 1 in every browser, so two samples are one contract only if they have the same project and client, or some logged hours or an order in common.

### Undo, saving and other tabs

- **Undo and Redo put back just the state that they're given, apart from void orders.** They cover sending and answering an estimate.
- A press of either shows the contract that it changes, unless it archives or deletes it. Only a restore can change several, or one that stays archived. Undoing or redoing that shows one that it changed, if any is out of the archive, and keeps to the one that's showing if it can.
- Undo starts afresh when you issue or void an order, or restore a backup that brings one in, so none of those can be undone. It also does when you start, open or bring back another contract, reload, or change something in another tab.
- If the browser can't save, an order isn't issued, voided or restored. Other work stays on the page with a warning, and goes with the next save. If another tab saves first, that work can't be saved, so download a backup as a record of it, and then reload.
- Voiding, answering an estimate, deleting a contract, correcting an answer and editing the terms are refused if another tab has changed that same thing since you opened it.

## Limits

- Our idea can cost the client a round, since a version that delivers it along with our fix counts by itself. The order hides the idea, so its history may not show why that round is extra.
- The order in which you record two notes can decide who pays. Feedback that goes back to a signed-off concept is After approval. If new scope has sent the card there first, the same feedback is in an ordinary round.
- Once Undo has started afresh, you can't take back an approval that you gave by accident, or change the version that feedback is about. Either slip can charge the client.
- Voiding can change a price without warning, since hours with no estimate return at today's rate. It doesn't change a later order that was reduced, so a request can come to less than was agreed.
- If you void an order, remove its hours and type them again, the next order doesn't say that it replaces the first.
- Estimates aren't kept as orders are. Undo or a restore can take one away without a record, or its answer, and its number is then used again. A restore's question always warns of that.
- A restore voids an order that's void in the backup. The question doesn't say so, and Undo doesn't bring it back.
- Two real contracts that began as the sample can be taken as one. If the one here stays, the backup's isn't restored. Otherwise it's replaced without being named as removed, unless two here match it. And one that's been renamed, and shares no hours or order with its backup, comes back as a second contract.
- Full storage can't be cleared of contracts with orders, since they can't be deleted and archiving frees nothing. It took about 350 of the sample's size to fill Chromium's.
- Saved text that can't be read is reported until the next save. It's then kept in the browser as `agency.unread`, which the page can't show.
- The page can't know if the same afternoon is typed in twice, or billed from another browser. If two tabs save within a few milliseconds of each other, one change can be lost.

## Earlier builds

What an earlier build saved still opens, with these differences.

- Its requests keep their own rules, even after a correction. For them, a fix's version counts by itself, and a sign-off's verdict doesn't stand for further feedback. New requests on the same card follow today's rules. But if old feedback gave a fix's version a round of its own, more feedback on that version joins it.
- Its orders keep their amounts, and still show our ideas or our notes on hours if they did. To send one without them, void it and issue the draft that replaces it. **If its orders went past an agreed amount, a new one adds nothing.**
- Its contracts were numbered from 1 in each browser. Two with the same number are matched as two samples are, with the same limits.

Going back to an earlier build isn't safe, so keep a backup from before an upgrade. It may not find or be able to read what this one saves, and it judges every request by its own rules. One from before estimates drops them, and bills held hours. One that showed our ideas, our notes on hours or a reduced line's full price shows them on every order, and once it has saved, they stay there.

## What is proved, and what is only tested

The rules in bold are proved for every input, for calls that finish. Those on estimates are about the estimates that a contract has at the time, and those on restores rely on the page's way of matching contracts. A sentence marked † is proved of cards that today's code has made and changed. It doesn't cover a card with a request from an earlier build, and isn't checked when a saved card is read back.

Three rules are checked on every change, which is refused if it breaks one. Every billed hour is still billable, every hour belongs to some work, and an estimate keeps its card and its currency. Saved text and backups get those checks too. They're also checked for repeated ids, hours on two orders, a request on two Sent estimates, and an order whose history doesn't bear it out.

The proofs stop short of the screen. Besides the rules that aren't in bold, these things are only tested:

- Each button calls the right rule, a yes is applied to what it asked about, and the page draws, prints and copies what the rules give it.
- The other figures are right. Those are the hours on an arrow or a group of requests, the totals of held and used hours, the money billed so far, and the class on each row of Hours.
- A line's reason and dates are right, as are its words about a limit and who a history says asked. Nothing else on an order shows a note on hours.
- Fair changes and restores are accepted. A restore keeps a contract, or lists it as removed, only when it must.

Random histories are compared with two plain models, one of a card's rounds and one of a whole contract, and some begin under the earlier rules. Random backups are passed between two browsers, and random runs of archiving and deleting are undone and redone. Page tests read back the figures, lists, drawings and copied text, and follow the example above. They only imitate a crash, and a real one was tried by hand. These commands run the proofs and the tests.

    stet prove --thorough
    stet test --thorough --scripts

## The code

It's all in site/src, and `stet release` builds it into site/dist. The rules and their claims are in rules/, and the screens are in views/. The files *_text.stet word what the client reads. **Only seven short functions in desk.stet can change the saved contracts.** Read rules/old_data.stet before you change a saved type, and steps.tests before you write a page test.

The page uses Stet's look, icons, sortable, data_table, undo, uploads' file button, dialogs, menus, tabs, toasts, tooltips and shortcuts. It leaves out the combobox, since every list to pick from is short enough for a plain select. Stet has no part for charts, so the bars, the arrows and the history's map are drawn in CSS.
