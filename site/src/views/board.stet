import extra/sortable
import ../rules/contract { Contract }
import ../rules/stage { Stage }
import ./card { Card }

pub view Board(contract: Contract) {
  live lists = Stage.all.map(stage => contract.deliverables.filter(card => card.stage == stage))
  live board = sortable.board(@lists, card => card.id, card => card.title, on.move: {})

  <div class="board">
    <div class="stages">
      for at, stage in Stage.all key stage {
        <section class="stage stage-{stage.name}">
          <header>
            <h2>{stage.title}</h2>
            <span class="count">"{@lists[at].size}"</span>
          </header>
          <sortable.Column board={@board} index={at} label={stage.title} class="cards">
            view row(card) { <Card card={card} contract={contract}/> }
          </sortable.Column>
        </section>
      }
    </div>
  </div>
}
