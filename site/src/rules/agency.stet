// All that the page saves.
import json { Json }
import ./contract { Contract }
import ./refusal { Refusal }
import ./terms { Terms }

pub data Account { key id: Int, contract: Contract, is_sample: Bool = false }

pub data Agency { accounts: List<Account> }

pub Agency is Json

pub fn Agency.add(edit self, terms: Terms) {
  id = (@accounts.map(it => it.id).max() else 0) + 1
  @accounts.push(Account { id, contract: Contract(terms) })
}

pub fn Agency.change(edit self, id: Int, make_change: fn(edit Contract) fails Refusal) {
  at = @accounts.find_where(it => it.id == id) else fail Refusal.gone

  // A change may have several parts, so it's made on a copy in case a later one is refused.
  var contract = copy @accounts[at].contract
  make_change(edit contract)
  @accounts[at].contract = contract
}
