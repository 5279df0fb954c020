// One process and all that it started.
import ./ledger { Account }

// `program` is the last that the process ran. `members` says which accounts are in, by their ids.
pub data Family { pid: Int, program: Text, members: List<Bool> }

// How many of the run's processes had the number, which isn't one.
pub data NotOne { holders: Int }

// Each account has to be at the position that is its id.
pub fn of(accounts: [Account], pid: Int) -> Family {
  holders = accounts.count(account => account.latest.pid == pid)
  if holders != 1 { fail NotOne { holders } }

  var program = "", members = List<Bool>()
  for account in accounts {
    is_chosen = account.latest.pid == pid
    if is_chosen { program = account.current.program }
    members.push(is_chosen or (account.parent is some(parent) and members[parent]))
  }

  Family { pid, program, members }
}
