import messages
import test_tabs { css, open_tab }
import ../rules/account { Account }
import ../rules/contract { Contract }
import ../rules/deliverable { Deliverable, Setback }
import ../rules/examples { day, one_round }
import ../rules/rounds { Answers, Asker, Cause }
import ../rules/stage { Stage }
import ../steps { save_elsewhere }

with test_tabs
with Intl = messages.English {}

type Move = advance(Stage) | sign_off(Stage) | send_back(Stage, Asker, Cause)
type Moves = List<Move> where it.size <= 12

fn make(edit card: Deliverable, move: Move) {
  match move {
    :advance(to) => card.advance(to, day(2))
    :sign_off(stage) => card.sign_off(stage, day(2))
    :send_back(to, asker, cause) => card.send_back(
      Setback { from: card.stage, to, version: card.version },
      Answers { asker, cause, name: "Maya", note: "A change" },
      day(2),
    )
  }
}

// The screen and the text order and punctuate a row differently.
fn words_in(row: Str) -> List<Text> {
  row.replace("(", "").replace(")", "").replace(":", "").words().list().map(it => Text(it)).sorted()
}

test "each row of a history has the same words as text as it has on the screen" (moves: Moves) {
  set_time_limit(2m)
  var contract = Contract(one_round)
  id = contract.add("Poster", day(1))
  for move in moves {
    contract.change(id, card => make(edit card, move)) catch _ {}
  }

  tab = open_tab("/")
  save_elsewhere(tab, [Account { id: 2, contract }])

  // An order draws its rows in the same way, but needs Chromium, where this test takes minutes.
  tab.press_in("Open Poster", "enter")
  rows = history_text.in_full(contract.deliverables[0], one_round)
  copied = rows.map(row => words_in(history_text.plain([row])))
  shown = List.filled_by(tab.count(css(".stop")), at => {
    words_in(tab.texts(css(".stop:nth-child({at + 1}) :is(time, p)")).join(" "))
  })

  expect copied == shown
}
