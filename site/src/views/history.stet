// A card's history, drawn like a transit map with a lane for each stage.
import icons { Icon }
import ../history_text { Row }
import ../rules/stage { Stage }
import ../words
import ./marks { Stamp }

pub view History(title: Str, rows: [Row]) {
  <div class="history">
    <div class="lanes" aria-hidden="true">
      for stage in Stage.all { <span>{stage.name}</span> }
    </div>
    <ol aria-label="History of {title}">
      for row in rows { <Stop row={row}/> }
    </ol>
  </div>
}

view Stop(row: Row) {
  step = row.step

  <li
    class="stop {row.class?.name else "forward"}"
    class.backward={step.stage.is_before(row.from)}
    class.approval={step.event is :signed_off(_) | :approved(_)}
    style.--from="{Int(row.from)}"
    style.--to="{Int(step.stage)}"
  >
    <span class="track" aria-hidden="true"><i></i><b></b></span>
    <time>{words.day(step.date)}</time>
    <div class="told">
      if row.detail is some(detail) {
        <p class="note"><Stamp verdict={detail.verdict}/>" {detail.note}"</p>
        <p class="what muted">{row.what}</p>
        if words.reopening(detail.reopened) is some(line) {
          <p class="reopened">
            <Icon name={icons.lock_open}/>{line}
          </p>
        }
      } else {
        <p class="what">{row.what}</p>
      }
    </div>
  </li>
}
