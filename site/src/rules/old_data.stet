// All that the program keeps for the sake of what earlier builds saved, and why. Their data lives
// on in browsers and in backups, so none of this can go. ../old_data.tests opens real copies of it.
//
// Defaults that mustn't change:
// A field that an earlier build didn't save is read as its default. So these defaults describe old
// data, and not what today's code does. Changing one would change verdicts that may have been
// billed, or rewrite an issued order. Code that makes a request or an order has to set each one
// itself, as `Deliverable.request_for` and `Contract.draft` do.
//
// - `Request.to = :production`. The first builds didn't save where a request sent its card. No
//   stage from Production on is signed off, so such a request never becomes After our fix.
// - `Request.is_old = true`. The request is from before a fix's version counted as the one before
//   it, and before a sign-off's verdict stood for later feedback. It's judged without those rules.
// - `Order.shows_our_ideas = true`. The order's history showed our own ideas in full, and still
//   does.
// - `Order.shows_notes_on_hours = true`. Its lines showed our notes on hours, and still do.
// - `Order.already_billed = Map()`. The order is from before a line was limited by what earlier
//   orders had charged. Its own hours were within the agreed ones, so with nothing counted as
//   billed, each line keeps its full price.
//
// One waiver in two fields:
// At first an entry could only be waived whole, and `Entry.is_waived` said so. Estimates let a part
// be waived, which `Entry.waived_part` holds. A whole waiver is still saved in the first way, so
// each waiver has one form, whichever build saved it. The defaults, false and 0, mustn't change
// either. Read a waiver with `Entry.waived`, and write one with `Entry.with_waived`.
//
// A saved name:
// `Order.does_not_replace` is saved as "beside", which is the name that earlier builds gave it.
//
// Where the contracts are saved:
// Earlier builds saved in the browser's local area, which a crash can set back. As the page opens,
// `settle_area` in desk/saving.stet moves what they left to the unsent area, which outlasts a
// crash. If there's no room for the copy, the page goes on using the local one, and tries again at
// its next opening.
import ./terms { Terms }

// Earlier builds numbered contracts from 1 in each browser, and the sample is still 1 in all of
// them. So a lower id than this doesn't tell which contract it is, and `Account.is_same_contract`
// has to look inside. A new contract's id is random, and is at least this. Don't change it, since
// saved contracts have ids on both sides of it.
pub const first_random_id = 1_000_000

// Don't edit these, since they're how a saved sample is recognized. Once it has a real client, only
// the terms on its first order show that nobody issued that one. If they no longer matched, the
// order would keep its contract from being deleted, or replaced by a restore.
pub const sample_terms = Terms {
  agency: "Halftone Studio",
  client: "Harbor Coffee",
  project: "Spring launch",
  included_rounds: 2,
  rate: 140,
}
