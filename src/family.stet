// One process and all that it started.
import ./ledger { Account }

// `program` is the last that the process ran. `members` says which accounts are in, by their ids.
pub data Family { pid: Int, program: Text, members: List<Bool> }

// How many of the run's processes had the number, which isn't one.
pub data NotOne { holders: Int }

// Whether going up from one account, by the parents that were first seen, comes to another.
spec fn descends(accounts: [Account], id: Int, top: Int) -> Bool {
  decreases max(id, 0)

  if id < 0 or id >= accounts.size { return false }
  if id == top { return true }
  parent = accounts[id].parent else return false
  parent < id and descends(accounts, parent, top)
}

// Each account has to be at the position that is its id.
pub fn of(accounts: [Account], pid: Int) -> Family {
  claim fails == (accounts.count(account => account.latest.pid == pid) != 1)

  // Whichever process had the number, the family is just its own. So it never merges two of them.
  claim if succeeds {
    result.pid == pid and result.members.size == accounts.size and every top, chosen in accounts {
      if chosen.latest.pid == pid {
        result.program == chosen.latest.program
          and every id, is_member in result.members { is_member == descends(accounts, id, top) }
      }
    }
  }

  holders = accounts.count(account => account.latest.pid == pid)
  if holders != 1 { fail NotOne { holders } }

  var program = "", members = List<Bool>()
  for account in accounts {
    is_chosen = account.latest.pid == pid
    if is_chosen { program = account.current.program }
    members.push(is_chosen or (account.parent is some(parent) and members[parent]))
  }

  Family { pid, program, members }
}
