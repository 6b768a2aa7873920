// Where each hour of an entry stands.
import ./contract { Contract }
import ./order { Order }
import ./rounds { Class }
import ./terms { Hours }

// `free` is for work that isn't billable.
pub type Place = free | on_order(position: Size) | in_draft | held | waived

pub data Part { place: Place, class: Class, hours: Hours }

// Splits an entry by where its hours are. `draft` is the contract's.
pub fn parts(contract: Contract, draft: Order, id: Int) -> List<Part> {
  require draft.billed(id) <= contract.ledger.unbilled(id)

  // Every hour is in just one place.
  claim result.sum(it => it.hours) == (contract.ledger.entries.get(id)?.hours else 0)
  claim every part in result {
    part.hours > 0 and match part.place {
      :on_order(position) => contract.ledger.orders.get(position)?.billed(id) == part.hours
      :in_draft => part.hours == draft.billed(id)
      :held => part.hours == contract.ledger.unbilled(id) - draft.billed(id)
      :free | :waived => part.class != :billable
    }
  }

  ledger = contract.ledger
  entry = ledger.entries.get(id) else return []
  class = contract.class_of(entry.work) else panic("every logged hour has a class")
  if class != :billable { return [Part { place: :free, class, hours: entry.hours }] }

  var found = List<Part>()
  for at, order in ledger.orders {
    found.push(Part { place: :on_order(at), class, hours: order.billed(id) })
  }

  found.push(Part { place: :in_draft, class, hours: draft.billed(id) })
  found.push(Part { place: :held, class, hours: ledger.unbilled(id) - draft.billed(id) })
  found.push(Part { place: :waived, class: :absorbed, hours: entry.waived() })
  found.filter(it => it.hours > 0)
}
