// All that the sampler asks of the kernel.
import io
import system
import unix
import ./stat { Stat }

// /proc couldn't be read, for some reason other than that a process had gone.
pub data Unreadable { message: Text }

// A process is *watched* by keeping its stat file open. That file stays tied to the process, and
// not to its number, so it can never describe another process that gets the number later.
pub port Procfs {
  // Starts to watch the process that has this number now. Returns false if there's none.
  watch(pid: Int) -> Bool fails Unreadable
  forget(pid: Int)

  // Describes a watched process, or returns none once it has gone.
  stat(pid: Int) -> Stat? fails Unreadable

  // These two go by the number, so they may describe its next holder. The list of children may also
  // leave some out while others are exiting. Both are empty if no process has the number.
  children(pid: Int, has_threads: Bool) within forever -> ok(List<Int>) | failed(Unreadable)
  arguments(pid: Int) -> List<List<u8>> fails Unreadable

  // The clock that processes' start times are on.
  since_boot() -> Duration
}

pub type Kernel { watched: Map<Int, io.File> = Map(), max_watched: Int }

// Starting the command, listing children and waiting for orphans need descriptors too. If zombies
// held them all, none could ever be freed.
const spare_descriptors = 16

pub fn Kernel.new() -> Kernel {
  :ok(limit, _) = Process.resource_limit(:files) else panic("a process can read its own limits")
  in_use = io.list_names("/proc/{Process.pid()}/fd") catch e {
    fail Unreadable { message: e.unquoted() }
  }

  Kernel { max_watched: limit - in_use.size - spare_descriptors }
}

// This is enough for a stat line, which has 52 numbers and a short name, and for most command
// lines.
const read_size = 2048

const no_such_process = "ESRCH"

// Returns none if the call fails because the process has gone.
fn unless_gone<T: Owned>(call: fn() -> T fails io.Error) -> T? {
  FileInfo.forget_causes()
  call() catch e {
    if e.reason is :missing or FileInfo.take_cause(e.reason)?.name() == no_such_process {
      return none
    }

    fail Unreadable { message: e.unquoted() }
  }
}

fn first_bytes(file: io.File) -> List<u8> {
  var buffer: [u8; read_size] = [0; read_size]
  size = read_start(file, edit buffer)
  copy buffer[..size]
}

// If a command line were read in pieces, an exit between two of them would pass for its end.
fn all_bytes(file: io.File) -> List<u8> {
  var buffer = List.filled(read_size, u8(0))
  loop {
    size = read_start(file, edit buffer)
    if size < buffer.size { return copy buffer[..size] }
    buffer.grow_to(size * 8, 0)
  }
}

fn read_start(file: io.File, edit buffer: [u8]) -> Int {
  match Disk.read_at(file.handle, 0, edit buffer) {
    :ok(size) => size
    :failed(reason) => fail file.error(reason)
  }
}

// Each thread has a list of the children that it started.
fn list_children(pid: Int, has_threads: Bool) -> List<Int> {
  var threads: List<Text> = ["{pid}"], pids = List<Int>()
  if has_threads {
    threads = unless_gone(() => io.list_names("/proc/{pid}/task")) else return []
  }

  for thread in threads {
    list = unless_gone(() => io.read("/proc/{pid}/task/{thread}/children")) else continue
    for word in list.words() {
      pids.push(word.to_int() else fail Unreadable { message: "a child of {pid} has no number" })
    }
  }

  pids
}

pub Kernel is Procfs {
  fn watch(edit self, pid: Int) -> Bool {
    if @watched.size >= @max_watched {
      fail Unreadable { message: "there were too many processes for the limit on open files" }
    }

    @watched[pid] = unless_gone(() => io.open("/proc/{pid}/stat")) else return false
    true
  }

  fn forget(edit self, pid: Int) { _ = @watched.swap_remove(pid) }

  fn stat(self, pid: Int) -> Stat? {
    // It only reads a file that's open already, so it can't find a process by its number.
    claim never uses files except [Disk.read_at, FileInfo.forget_causes, FileInfo.take_cause]

    file = @watched.get(pid) else panic("the process is being watched")
    line = try unless_gone(() => first_bytes(file))
    stat.parse(line) else fail Unreadable { message: "{file.name} isn't in the usual format" }
  }

  fn children(self, pid: Int, has_threads: Bool) -> Procfs.children {
    :ok(list_children(pid, has_threads) catch e { return :failed(e) })
  }

  fn arguments(self, pid: Int) -> List<List<u8>> {
    words = unless_gone(() => all_bytes(io.open("/proc/{pid}/cmdline"))) else return []
    if words.is_empty() { return [] }
    (words.strip_suffix([0]) else words).split(0).map(word => copy word)
  }

  fn since_boot(self) -> Duration { 1us * (Process.read_clock(:since_boot) / 1000) }
}
