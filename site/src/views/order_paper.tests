import test_tabs { css, open_tab }
import ../rules/agency { Account }
import ../rules/contract { Contract }
import ../rules/deliverable { Deliverable, Setback }
import ../rules/examples { day, new_scope, one_round }
import ../rules/order { Entry, Work }
import ../rules/rounds { Answers, Asker, Cause }
import ../rules/stage { Stage }
import ../steps { click_all, save_elsewhere }

with test_tabs

type Move = advance(Stage) | sign_off(Stage) | send_back(Stage, Asker, Cause)
type Moves = List<Move> where it.size <= 12

fn make(edit card: Deliverable, move: Move) {
  match move {
    :advance(to) => card.advance(to, day(2))
    :sign_off(stage) => card.sign_off(stage, day(2))
    :send_back(to, asker, cause) => card.send_back(
      Setback { from: card.stage, to, version: card.version },
      Answers { asker, cause, name: "Maya", note: "A change" },
      day(2),
    )
  }
}

// The screen and the text order and punctuate a row differently.
fn words_in(row: Str) -> List<Text> {
  row.replace("(", "").replace(")", "").replace(":", "").words().list().map(it => Text(it)).sorted()
}

test "each row of a history has the same words as text as it has on the screen" (moves: Moves) {
  set_time_limit(2m)
  var contract = Contract(one_round)
  id = contract.add("Poster", day(1))
  for move in [Move.send_back(:brief, :client, :new_scope)] + moves {
    contract.change(id, card => make(edit card, move)) catch _ {}
  }

  contract.log(Entry { work: Work { deliverable: id, request: 0 }, date: day(3), hours: 1 })
  tab = open_tab("/")
  save_elsewhere(tab, [Account { id: 2, contract }])
  click_all(tab, [css(".to-bill"), "Copy as text"])
  text = tab.copied() else panic("that button copies the order")
  copied = text.split_text("\n  Jan ").list()[1..].map(row => words_in("Jan {row}"))
  shown = List.filled_by(tab.count(css(".stop")), at => {
    words_in(tab.texts(css(".stop:nth-child({at + 1}) :is(time, p)")).join(" "))
  })

  expect shown.size >= 2 and copied == shown
}
