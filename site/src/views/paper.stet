// The sheet that a change order or an estimate is drawn on, and the parts that they share.
import locale
import time { Date }
import extra/data_table
import ../paper_text { Line }
import ../rules/terms { Money, Terms }
import ../words

pub view Paper(
  title: Str,
  seal: Str,
  is_accepted: Bool,
  terms: Terms,
  date: Date,
  children: view(),
) {
  <article class="paper" aria-label={title}>
    <header>
      <hgroup>
        <p class="agency">{terms.agency}</p>
        <h2>{title}</h2>
      </hgroup>
      <span class="seal" class.accepted={is_accepted}>{seal}</span>
    </header>
    <dl>
      <div><dt>"Client"</dt><dd>{terms.client}</dd></div>
      <div><dt>"Project"</dt><dd>{terms.project}</dd></div>
      <div><dt>"Date"</dt><dd>{locale.date(date, :long)}</dd></div>
    </dl>
    children()
  </article>
}

pub view Lines(lines: List<Line>, total: Money, terms: Terms, line_buttons: view(Line)) {
  live columns = [
    data_table.column("change", "Change", sortable: false, cell_class: "wrap"),
    data_table.column("hours", "Hours", sortable: false, width: 100),
    data_table.column("amount", "Amount", sortable: false, width: 140),
  ]
  live table = data_table.table(
    lines,
    line => "{line.work.deliverable}-{line.work.request else -1}",
    @columns,
    is_paged: false,
  )

  <data_table.Table table={@table} label="Extra work" class="lines">
    view cell(line, field) {
      match field {
        "change" => <div class="change">
          <strong>"{line.deliverable}: {line.change}"</strong>
          <span class="reason">{line.reason}</span>
          if not line.agreed.is_empty() { <span class="agreed">{line.agreed}</span> }
          if not line.limited.is_empty() { <span class="limited">{line.limited}</span> }
          for at, entry in line.logged key at { <small>{entry}</small> }
        </div>
        "hours" => <span class="line-hours">{words.hours(line.hours)}</span>
        else => <div class="charge">
          <span class="amount">{words.money(line.amount, terms)}</span>
          line_buttons(line)
        </div>
      }
    }
  </data_table.Table>
  <p class="total">
    <span>"Total for {words.hours(lines.sum(line => line.hours))}"</span>
    <strong>{words.money(total, terms)}</strong>
  </p>
}

pub view Signatures(label: Str) {
  <div class="signatures">
    <p>{label}</p>
    <p>"Date"</p>
  </div>
}
