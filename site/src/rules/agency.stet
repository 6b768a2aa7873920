// All that the page saves.
import json { Json }
import ./contract { Contract }

pub data Account { key id: Int, contract: Contract, is_sample: Bool = false }

pub data Agency { accounts: List<Account> }

pub Agency is Json
