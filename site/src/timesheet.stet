// A contract's hours as rows, for the table and for a spreadsheet.
import csv
import fields
import time { Date }
import ./rules/contract { Contract }
import ./rules/rounds { Class }
import ./rules/terms { Hours }
import ./words

pub data Row {
  id: Int,
  date: Date,
  deliverable: Text,
  work: Text,
  note: Text,
  class: Class,
  billing: Text,
  hours: Hours,
}

pub Row is fields.Fields

// Returns a row for each entry, with the one that was logged last coming first.
pub fn rows(contract: Contract) -> List<Row> {
  contract.ledger.entries.keys().sorted().reversed().filter_map(id => row(contract, id))
}

fn row(contract: Contract, id: Int) -> Row? {
  entry = try contract.ledger.entries.get(id)
  card = try contract.deliverable(entry.work.deliverable)
  class = try contract.class_of(entry)
  billing = match contract.ledger.order_of(id) {
    some(index) => words.order_number(index)
    none if class == :billable => "Not yet billed"
    none if class == :absorbed and entry.is_waived => "Waived"
    none => ""
  }

  work = words.work(card, entry.work.request, contract.terms)
  Row {
    id,
    date: entry.date,
    deliverable: card.title,
    work,
    note: entry.note,
    class,
    billing,
    hours: entry.hours,
  }
}

pub fn to_csv(listed: [Row]) -> Text {
  var writer = csv.Writer.for_people(',')
  writer.write_row(["Date", "Deliverable", "Spent on", "Note", "Class", "Billing", "Hours"])
  for it in listed {
    writer.write_row([
      "{it.date}",
      it.deliverable,
      it.work,
      it.note,
      it.class.title,
      it.billing,
      "{it.hours}",
    ])
  }

  // Excel needs this mark to read the file as UTF-8.
  "\u{feff}{writer.take_text()}"
}
