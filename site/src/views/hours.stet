// The screen that lists every logged hour with its class.
import browser
import icons { Icon }
import locale
import extra/data_table { DataTable }
import ../desk
import ../dialogs
import ../rules/contract { Contract }
import ../rules/figures
import ../timesheet { Row }
import ../words
import ./marks { HoursBar }

pub view HoursScreen(contract: Contract) {
  <div class="hours-screen">
    if not contract.deliverables.is_empty() { <ByDeliverable contract={contract}/> }
    <Timesheet contract={contract}/>
  </div>
}

// The bars share one scale, on which the busiest deliverable fills the width.
view ByDeliverable(contract: Contract) {
  live tallies = contract.deliverables
    .map(card => (card.id, copy card.title, figures.deliverable_tally(contract, card.id)))
    .sorted_by(((_, _, tally)) => -tally.total().units)
  live most = max(@tallies.first()?.2.total().units else 0, 1)

  <section class="by-deliverable">
    <h2>"By deliverable"</h2>
    for (id, title, tally) in @tallies key id {
      <button class="plain" aria-label="Log hours on {title}" on.click={dialogs.open_card(id)}>
        <span class="name">{title}</span>
        <span class="amount">{words.hours(tally.total())}</span>
        <div class="scale" style.width="{tally.total().units * 100 / @most}%">
          <HoursBar tally={tally}/>
        </div>
      </button>
    }
    <p class="muted">"Choose one to log hours on it."</p>
  </section>
}

view Timesheet(contract: Contract) {
  live columns = [
    data_table.column("date", "Date"),
    data_table.column("deliverable", "Deliverable", filter: true, cell_class: "wrap"),
    data_table.column("work", "Spent on", cell_class: "wrap", also_shows: ["note"]),
    data_table.column("class", "Class", filter: true),
    data_table.column("billing", "Billing"),
    data_table.column("hours", "Hours"),
    data_table.actions_column("Remove"),
  ]
  live table = data_table.table(
    timesheet.rows(contract, desk.date),
    row => "{row.id} {row.billing}",
    @columns,
    default_sort: "-date",
  )

  <section class="timesheet">
    <DataTable table={@table} label="Logged hours" empty="No hours have been logged yet.">
      view cell(row, field) {
        <Cell row={row} field={field} is_billed={contract.ledger.is_billed(row.id)}/>
      }
      view buttons() {
        <span class="listed">
          "{words.hours(@table.matching_rows().sum(row => row.hours))} listed"
          held = @table.matching_rows().filter(row => row.is_held).sum(row => row.hours)
          if held > 0 { ", {words.hours(held)} held" }
        </span>
        <button
          on.click={Files.download(File([timesheet.to_csv(@table.matching_rows())], "hours.csv"))}
        >
          <Icon name={icons.download}/>"CSV"
        </button>
      }
    </DataTable>
  </section>
}

view Cell(row: Row, field: Str, is_billed: Bool) {
  fn remove() {
    id = row.id
    desk.change(contract => contract.remove_entry(id))
  }

  match field {
    "date" => "{locale.date(row.date)}"
    "deliverable" => "{row.deliverable}"
    "work" => <div class="work">{row.work}<small>{row.note}</small></div>
    "class" => <span class="class-name {row.class.name}">{row.class.title}</span>
    "billing" => <span class.class-name={row.is_held} class.held={row.is_held}>{row.billing}</span>
    "hours" => <div class="share">
      {words.hours(row.hours)}
      if row.part_of is some(whole) { <small>" of {words.hours(whole)}"</small> }
    </div>
    else => if not is_billed {
      whole = row.part_of.map(it => "Remove all {words.hours(it)} of this entry")
      <button
        class="ghost icon small"
        aria-label={whole else "Remove these hours"}
        data-tip={whole}
        on.click={remove()}
      >
        <Icon name={icons.trash_2}/>
      </button>
    }
  }
}
