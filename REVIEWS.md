# Reviews

## 2027-01-09, of d144687

I read the rules, their claims and the views, and used the built page in Chromium. I tried rounds with fixes, sign-offs and corrections, our ideas on the screen, in a PDF and as text, double clicks, odd hours, dates and notes, a German browser, two tabs, two browsers, full storage, cut-off backups and saved text, and Undo after archiving, deleting, voiding and restoring. A contract with 60 cards and 5,040 entries stayed quick, and an order of 120 lines printed whole. I saw no wrong verdict or total, no hour billed twice in one browser, and none of an idea's words on a new order.

Below, a contract has 2 rounds at $100 an hour and one card, Poster, unless it says otherwise.

### Bugs

**1. Undo takes hours off a contract that isn't showing, and says nothing.**

- Input: Start Birch, and then Atlas. On Atlas, record new scope from the client with 2 hours, issue CO-001, and log 5 more hours on it, so $500.00 isn't yet billed. Archive Atlas. Birch is now showing: choose it in the menu of contracts too. Press Undo twice.
- Right answer: Atlas keeps its 5 hours, or it's showing when they're undone. README.md says that Undo starts afresh when you open another contract, and a test is named "Undo never reaches a contract that isn't showing".
- What it did: Birch stayed on the screen with the same figures, so both presses seemed to do nothing. But Atlas was out of the archive, with 2 billable hours in place of 7, and $0.00 to bill. Opening Atlas to look turned Redo off, so the hours were gone for good.
- Deleting does it too. Start Birch and Atlas, log 5 hours on Atlas, delete Atlas and then Birch, and press Undo three times. Birch shows after each press, and Atlas is back with 0 hours.

**2. Copy as text leaves out what a request reopened.** This one is small.

- Input: On a first visit, open the sample's draft and press Copy as text.
- Right answer: README.md says that an order's history is "the same on the screen, in print and as text". On the screen, Coffee bags has "Reopened the approved work", and Landing page has "Reopened the signed-off concept".
- What it did: The copied history has both rows, but neither of those lines.

### For the owner to decide

I saw each of these. They look deliberate, or README.md names them, but they could hurt.

1. **Should the notes on hours be on the client's order?** Log 1 hour on new scope, with the note "Client is hopeless, says Dan". That's under the order's line, on the screen and in print. The field only says "Optional", while "What changed?" warns that the client may read it. The copied text doesn't have it.
2. **Should an idea that the client can't see cost them a round?** With 1 round included, deliver v1 and record feedback that stays in Client review. Send it back to Production as our mistake, and record an idea of ours that stays there. Deliver v2, and record feedback with 2 hours. That's Extra round 2, for $200.00, and it would be free but for the idea. The order leaves the idea out, so its history shows a v2 that only delivers our fix, under the words "our own fixes never count".
3. **Should a restore replace an archived contract?** Issue CO-001 and take a backup. Mark the order as accepted, log 5 more hours, archive the contract and restore. It's out of the archive, without the 5 hours, and CO-001 is Issued again. The question does say that every contract is replaced, though README.md also says that an archived one can't be changed.
4. **Should a restore say when it voids an order?** Restore a backup from another browser, in which an order that stands here is void. The order becomes void, and Undo doesn't bring it back. The question mentions neither.
5. **Should orders from the last build hide our ideas?** The one in site/src/old_data still shows "Their logo is dreadful" and "Dan", with no warning by Print or Copy as text.
6. **Two browsers can bill the same hours.** After a backup was carried across, one issued CO-001 for 2 hours, and the other issued CO-001 for those and 1 more. Restoring the second's backup in the first says that Atlas stays as it is, but not that the backup has a different CO-001.
7. **A restore can put declined hours back in the draft.** Take a backup, have an estimate for 5 logged hours declined, and restore. Not yet billed goes from $0.00 to $500.00. The question's warning about estimates is the only sign.
8. **Saved text that can't be read is out of reach.** With its last 30 characters cut off, the page shows the sample and a warning. After one change the warning goes, and the page has no way to get at the old text.
