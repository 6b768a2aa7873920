import icons { Icon }
import extra/sortable
import ../desk
import ../dialogs
import ../moves
import ../rules/contract { Contract }
import ../rules/deliverable { Deliverable }
import ../rules/stage { Stage }
import ./arrows { Arrows }
import ./card { Card }

// A card that's being sent back waits in its new column until the question has been answered.
fn shown_stage(card: Deliverable, question: dialogs.Question?) -> Stage {
  if question is some(asked) and asked.card == card.id { asked.to } else { card.stage }
}

pub view Board(contract: Contract) {
  live lists = Stage.all.map(
    stage => contract.deliverables.filter(card => shown_stage(card, dialogs.question) == stage)
  )
  live board = sortable.board(@lists, card => card.id, card => card.title, on.move: drop(value))

  fn drop(move: sortable.Move<Int>) {
    card = contract.deliverable(move.id) else return
    moves.move(card, Stage.all[move.to.list], before: move.before)
  }

  <div class="board">
    <Arrows contract={contract}/>
    <div class="stages">
      for at, stage in Stage.all key stage {
        <section class="stage stage-{stage.name}">
          <header>
            <h2>{stage.title}</h2>
            <span class="count">"{@lists[at].size}"</span>
            if @board.planned is some(move) and move.to.list == at and move.from.list != at {
              <span class="drop-hint" class.billable={at < move.from.list}>
                if at < move.from.list { "Send back" } else { "Move on" }
              </span>
            }
          </header>
          if stage == :brief { <NewCard/> }
          <sortable.Column board={@board} index={at} label={stage.title} class="cards">
            view row(card) { <Card card={card} contract={contract}/> }
          </sortable.Column>
        </section>
      }
    </div>
  </div>
}

view NewCard() {
  var title = ""

  fn add() {
    (name, today) = (copy @title.trim(), desk.today())
    if name.is_empty() { return }
    if desk.change(contract => _ = contract.add(name, today)) { @title = "" }
  }

  <form class="new-card" on.submit={add()}>
    <input aria-label="New deliverable" placeholder="New deliverable" value={edit @title}/>
    <button class="icon" aria-label="Add" disabled={@title.is_blank()}>
      <Icon name={icons.plus}/>
    </button>
  </form>
}
