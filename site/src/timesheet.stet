// A contract's hours as rows, for the table and for a spreadsheet.
import csv
import fields
import time { Date }
import ./rules/contract { Contract }
import ./rules/order { Order }
import ./rules/parts { parts }
import ./rules/rounds { Class }
import ./rules/terms { Hours }
import ./words

pub data Row {
  id: Int,  // The entry's.
  date: Date,
  deliverable: Text,
  work: Text,
  note: Text,
  class: Class,
  billing: Text,
  hours: Hours,
  is_held: Bool,
  part_of: Hours?,  // The whole entry's hours, if it has other rows.
}

pub Row is fields.Fields

// Returns a row for each part of each entry, with the one that was logged last coming first.
pub fn rows(contract: Contract, today: Date) -> List<Row> {
  draft = contract.draft(today)
  contract.ledger.entries.keys().sorted().reversed().flat_map(id => rows_for(contract, draft, id))
}

fn rows_for(contract: Contract, draft: Order, id: Int) -> List<Row> {
  entry = contract.ledger.entries.get(id) else return []
  card = contract.deliverable(entry.work.deliverable) else return []
  work = words.work(card, entry.work.request, contract.terms)
  parts(contract, draft, id).map(part => Row {
    id,
    date: entry.date,
    deliverable: card.title,
    work,
    note: entry.note,
    class: part.class,
    billing: match part.place {
      :free => ""
      :on_order(position) => words.order_number(position)
      :in_draft => "Not yet billed"
      :held => "Held"
      :waived => "Waived"
    },
    hours: part.hours,
    is_held: part.place == :held,
    part_of: if part.hours < entry.hours { entry.hours } else { none },
  })
}

pub fn to_csv(listed: [Row]) -> Text {
  var writer = csv.Writer.for_people(',')
  writer.write_row(["Date", "Deliverable", "Spent on", "Note", "Class", "Billing", "Hours"])
  for it in listed {
    writer.write_row([
      "{it.date}",
      it.deliverable,
      it.work,
      it.note,
      it.class.title,
      it.billing,
      "{it.hours}",
    ])
  }

  // Excel needs this mark to read the file as UTF-8.
  "\u{feff}{writer.take_text()}"
}
