// The arrows over the board, which show where work has gone backward and what that has cost.
import ../rules/backflow { Backflow, backflows }
import ../rules/contract { Contract }
import ../rules/rounds { Class }
import ../words
import ./marks { HoursBar }

pub view Arrows(contract: Contract) {
  live flows = backflows(contract)
  live levels = @flows.map(flow => flow.level).max() else 1

  <div class="backflow" style.--levels="{@levels}">
    <p class="caption">
      <strong>"Drag a card backward"</strong>
      " to find out who pays for the change."
    </p>
    <ul aria-label="Backward moves">
      for flow in @flows { <Arrow flow={flow}/> }
    </ul>
  </div>
}

// An arrow has the color of the class that most of its hours are in.
view Arrow(flow: Backflow) {
  live route = flow.route
  live mostly = Class.all.max_by(class => flow.tally.of(class)) else Class.included

  <li
    class="arrow to-{@route.to.name} {@mostly.name}"
    class.two-long={@route.length() == 2}
    class.unlogged={flow.tally.total() == 0}
    style.--to="{Int(@route.to)}"
    style.--length="{@route.length()}"
    style.--level="{flow.level}"
    style.--weight="{min(flow.moves, 8)}"
  >
    <div class="label">
      <span class="sr-only">"{@route.from.title} to {@route.to.title}: "</span>
      <span>"{flow.moves.with_noun("move", "moves")} · {words.hours(flow.tally.total())}"</span>
      <HoursBar tally={flow.tally}/>
    </div>
  </li>
}
