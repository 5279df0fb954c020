import system { FakeDisk }

// An open file on this disk outlives its name, as a stat file outlives its process's number.
with Fs, Disk, FileInfo, FileControl = FakeDisk.new()

fn put_process(pid: Int, name: Str) {
  io.make_folders("/proc/{pid}")
  io.save("/proc/{pid}/stat", "{pid} ({name}) S{" 1".repeat(49)}\n")
}

test "a watched process is never mistaken for the next one with its number" {
  with Procfs = Kernel { max_watched: 9 } {
    put_process(7, "first")
    expect Procfs.watch(7)
    put_process(7, "second")
    expect Procfs.stat(7)?.name == "first"

    Procfs.forget(7)
    expect Procfs.watch(7)
    expect Procfs.stat(7)?.name == "second"
  }
}

test "a process that has gone stays gone, though its number is in use" {
  with Procfs = Kernel { max_watched: 9 } {
    put_process(7, "first")
    expect Procfs.watch(7)
    put_process(7, "second")
    Disk.read_at.answer_next(:failed(:missing))
    expect Procfs.stat(7) is none
  }
}

test "a read that fails isn't taken for an exit" {
  with Procfs = Kernel { max_watched: 9 } {
    put_process(7, "first")
    expect Procfs.watch(7)
    Disk.read_at.answer_next(:failed(:denied))
    expect Procfs.stat(7) fails Unreadable { .. }
    expect Procfs.stat(7)?.name == "first"
  }
}

test "a free number isn't watched, and nor are more processes than the limit" {
  with Procfs = Kernel { max_watched: 1 } {
    expect not Procfs.watch(7)
    put_process(7, "first")
    put_process(8, "second")
    expect Procfs.watch(7)
    expect Procfs.watch(8) fails Unreadable { .. }
    Procfs.forget(7)
    expect Procfs.watch(8)
  }
}

test "the children of every thread are listed, though one of the threads has just ended" {
  with Procfs = Kernel { max_watched: 9 } {
    for thread in [7, 8, 9] { io.make_folders("/proc/7/task/{thread}") }
    io.save("/proc/7/task/7/children", "20 21 ")
    io.save("/proc/7/task/9/children", "22 ")
    expect Procfs.children(7, true) is :ok(pids) and pids.sorted() == [20, 21, 22]
    expect Procfs.children(7, false) == :ok([20, 21])
    expect Procfs.children(6, each(true, false)) == :ok([])
  }
}
