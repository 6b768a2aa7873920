# Reviews

## 2027-01-09, of d144687

I read the rules, their claims and the views, and used the built page in Chromium. I tried rounds with fixes, sign-offs and corrections, our ideas on the screen, in a PDF and as text, double clicks, odd hours, dates and notes, a German browser, two tabs, two browsers, full storage, cut-off backups and saved text, and Undo after archiving, deleting, voiding and restoring. A contract with 60 cards and 5,040 entries stayed quick, and an order of 120 lines printed whole. I saw no wrong verdict or total, no hour billed twice in one browser, and none of an idea's words on a new order.

Below, a contract has 2 rounds at $100 an hour and one card, Poster, unless it says otherwise.

### Bugs

**1. Undo takes hours off a contract that isn't showing, and says nothing.**

- Input: Start Birch, and then Atlas. On Atlas, record new scope from the client with 2 hours, issue CO-001, and log 5 more hours on it, so $500.00 isn't yet billed. Archive Atlas. Birch is now showing: choose it in the menu of contracts too. Press Undo twice.
- Right answer: Atlas keeps its 5 hours, or it's showing when they're undone. README.md says that Undo starts afresh when you open another contract, and a test is named "Undo never reaches a contract that isn't showing".
- What it did: Birch stayed on the screen with the same figures, so both presses seemed to do nothing. But Atlas was out of the archive, with 2 billable hours in place of 7, and $0.00 to bill. Opening Atlas to look turned Redo off, so the hours were gone for good.
- Deleting does it too. Start Birch and Atlas, log 5 hours on Atlas, delete Atlas and then Birch, and press Undo three times. Birch shows after each press, and Atlas is back with 0 hours.

**2. Copy as text leaves out what a request reopened.** This one is small.

- Input: On a first visit, open the sample's draft and press Copy as text.
- Right answer: README.md says that an order's history is "the same on the screen, in print and as text". On the screen, Coffee bags has "Reopened the approved work", and Landing page has "Reopened the signed-off concept".
- What it did: The copied history has both rows, but neither of those lines.

### For the owner to decide

I saw each of these. They look deliberate, or README.md names them, but they could hurt.

1. **Should the notes on hours be on the client's order?** Log 1 hour on new scope, with the note "Client is hopeless, says Dan". That's under the order's line, on the screen and in print. The field only says "Optional", while "What changed?" warns that the client may read it. The copied text doesn't have it.
2. **Should an idea that the client can't see cost them a round?** With 1 round included, deliver v1 and record feedback that stays in Client review. Send it back to Production as our mistake, and record an idea of ours that stays there. Deliver v2, and record feedback with 2 hours. That's Extra round 2, for $200.00, and it would be free but for the idea. The order leaves the idea out, so its history shows a v2 that only delivers our fix, under the words "our own fixes never count".
3. **Should a restore replace an archived contract?** Issue CO-001 and take a backup. Mark the order as accepted, log 5 more hours, archive the contract and restore. It's out of the archive, without the 5 hours, and CO-001 is Issued again. The question does say that every contract is replaced, though README.md also says that an archived one can't be changed.
4. **Should a restore say when it voids an order?** Restore a backup from another browser, in which an order that stands here is void. The order becomes void, and Undo doesn't bring it back. The question mentions neither.
5. **Should orders from the last build hide our ideas?** The one in site/src/old_data still shows "Their logo is dreadful" and "Dan", with no warning by Print or Copy as text.
6. **Two browsers can bill the same hours.** After a backup was carried across, one issued CO-001 for 2 hours, and the other issued CO-001 for those and 1 more. Restoring the second's backup in the first says that Atlas stays as it is, but not that the backup has a different CO-001.
7. **A restore can put declined hours back in the draft.** Take a backup, have an estimate for 5 logged hours declined, and restore. Not yet billed goes from $0.00 to $500.00. The question's warning about estimates is the only sign.
8. **Saved text that can't be read is out of reach.** With its last 30 characters cut off, the page shows the sample and a warning. After one change the warning goes, and the page has no way to get at the old text.

## 2027-01-09, of 5897c31

A second look at the same code, where the first didn't go. **I found no new bug.** The two above are still open.

I read the rules and the views, and used the built page in Chromium:

- estimates that are revised up and down, at a new rate, with an unreadable figure, and while another tab changes the terms
- the Hours list's sorting and search, and its export with quotes, line breaks and formulas
- 170 random steps around the form for hours, hours and dates typed a key at a time, odd rates, and six time zones and languages
- dragging by mouse and by keys, a held Enter, Ctrl+Z in dialogs, and double clicks on Sign off, Waive and Remove
- a tab that was frozen, or came back by the Back button, after another had saved
- killing the browser just after an order, also on the first visit after an upgrade from a real earlier build, and restoring that build's backup twice
- PDFs in dark mode, and of a line that's taller than a page
- 340 contracts, which nearly fill the storage. Logging hours still took under 0.1 s.

### For the owner to decide

I saw each of these. They look deliberate, or README.md names them, but they could hurt. They're numbered on from the list above, and use the same contract.

9. **Should a client pay more than the total that they agreed?** Agree 5 hours of new scope, log them, and issue CO-001 for $500.00. Lower the rate to $80, agree 8 hours, log 3 more, and issue CO-002 for $240.00. That's $740.00 in all. But EST-002 is for $640.00, and tells the client that this is "for the whole change, including any hours already worked or billed", and that we'll bill "up to the figure that you agree".
10. **Should the order of two notes from one email decide who pays?** Sign off the concept and deliver v1. The client sends feedback that takes 3 hours, and some new scope, and both go to Concept. With the feedback recorded first, it's After approval, for $300.00, and uses no round. With the new scope first, the same feedback is Round 1, for $0.00.
11. **Should a slip on the board be final?** Once Undo has started afresh, as after a reload, two kinds can't be put right, and both charge the client.
    - Approve v1 by accident, reload, and send it back to Client review as our mistake. The client's first feedback, with 3 hours, is After approval, for $300.00.
    - With 1 round included and used on v1, deliver v2. Record late feedback on v1 with 2 hours, but leave About version at v2. It's Extra round 2, for $200.00, and Correct has no way to change the version.
12. **Should a restore name the contracts that it removes?** Start Birch, with $500.00 not yet billed and no order. Restore another browser's backup that has Atlas and its order. Birch is gone, and Undo is off. The question says "It replaces every contract in this browser", and that it can't be undone, but not that the backup has no Birch.
13. **Should voiding an order change its price?** Issue CO-001 for 5 hours and $500.00, mark it as accepted, raise the rate to $120, and void it. The draft that replaces it is $600.00, and the question didn't warn of that. README.md advises voiding to get our ideas off an old order.
14. **Should an order say what it replaces when the hours were typed again?** Issue CO-001 for 20 hours that should have been 2. Void it, remove the entry, and log 2. CO-002 doesn't mention CO-001, so the client has two orders for one change.
15. **Should Undo free an estimate's number?** Send EST-001 for $500.00, copy it for the client, press Undo, and send one for $900.00. That's EST-001 too, and the first has left no record.
16. **Two real contracts that began as the sample can be taken as one.** On the same day, give the sample to Atlas in one browser and to Birch in another, and issue an order in each. Restore Atlas's backup in Birch's browser. The question says that Birch stays. Atlas and its order don't come in, and nothing says so.
17. **Full storage can't be cleared.** With 351 contracts of the sample's size, each with an order and all but one archived, the page refused to issue another order. None can be deleted, archiving frees nothing, and a restore keeps them all.
