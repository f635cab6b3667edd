// These use files like Linux's. test/terminal.sh tries the real ones.
import system { FakeDisk }

with Fs, Disk, FileInfo, FileControl = FakeDisk.new()

const mounts = """
  31 32 0:6 / /dev rw - devtmpfs devtmpfs rw
  32 2 254:0 / / rw - ext4 /dev/vda rw
  34 31 0:30 / /dev/pts rw - devpts devpts rw
  35 31 0:31 / /dev/shm rw - tmpfs tmpfs rw
  """

const epoll = "flags:\t02\nmnt_id:\t16\nino:\t9\n"

// Its terminal is /dev/pts/2, which is descriptor 0. Descriptor 5 is a pipe, and 6 is a file with
// the terminal's inode number. The epoll at 7 waits to read the terminal, and the one at 8 to
// write.
fn add_process(pid: Int, syscall: Str, state: Str = "S", children: Str = "") {
  stat = "{pid} (old) R calc) {state} 1 {pid} {pid} 34818 {pid} 4194304\n"
  Fs.files["/proc/{pid}/stat"] = stat.bytes
  for (name, contents) in [
    ("stat", stat[..]),
    ("syscall", syscall),
    ("children", children),
    ("mountinfo", mounts),
    ("fdinfo/0", "pos:\t0\nflags:\t02\nmnt_id:\t34\nino:\t5\n"),
    ("fdinfo/5", "pos:\t0\nflags:\t02\nmnt_id:\t15\nino:\t5\n"),
    ("fdinfo/6", "pos:\t0\nflags:\t02\nmnt_id:\t32\nino:\t5\n"),
    ("fdinfo/7", "{epoll}tfd:  5 events: 19 data: 0\ntfd:  0 events: 8000201b data: 1\n"),
    ("fdinfo/8", "{epoll}tfd:  5 events: 19 data: 0\ntfd:  0 events: 1c data: 1\n"),
  ] {
    Fs.files["/proc/{pid}/task/{pid}/{name}"] = contents.bytes
  }
}

const for_reading = "02000000"
const for_writing = "02000001"
const for_both = "02000002"

fn open_pipe(pid: Int, descriptor: Int, inode: Int, flags: Str) {
  open_file(pid, descriptor, 15, inode, flags)
}

fn open_file(pid: Int, descriptor: Int, mount: Int, inode: Int, flags: Str) {
  info = "flags:\t{flags}\nmnt_id:\t{mount}\nino:\t{inode}\n"
  Fs.files["/proc/{pid}/task/{pid}/fdinfo/{descriptor}"] = info.bytes
}

test "read, select and epoll on the terminal are all waits for it" {
  add_process(
    70,
    each("0 0x0 0x7ffd 0x1", "3 0x0 0x80 0x1", "270 0x1 0x7ffd 0x0", "232 0x7 0x7f 0x4"),
  )
  expect is_reading_terminal(:x86, 70) and not is_reading_terminal(:generic, 70)
}

test "running, sleeping and waiting for something else aren't" {
  add_process(
    70,
    each("running", "230 0x0 0x0", "23 0x0 0x0", "0 0x5 0x7f", "0 0x6 0x7f", "232 0x8 0x7f", ""),
  )
  expect not is_reading_terminal(:x86, 70)
}

test "a process that's stopped, or gone, isn't reading" {
  add_process(70, "0 0x0 0x7ffd 0x1", state: "T")
  expect not is_reading_terminal(:x86, each(70, 71))
}

test "the reader may be a child of a wrapper script" {
  add_process(70, "61 0xffffffff 0x7ffd", children: "71 72 ")
  add_process(71, "0 0x0 0x7ffd 0x1")
  expect is_reading_terminal(:x86, 70)
}

test "a reader that feeds a pipeline only counts if all of that is waiting" {
  (reads, sleeps) = ("0 0x0 0x7ffd 0x1", "230 0x0 0x0")
  (middle, last) =
    (each(reads, "running"), each(reads, sleeps, "0 0x5 0x7f", "7 0x7f 0x1", "270 0x6 0x7f"))
  add_process(70, reads, children: "71 72")
  open_pipe(70, each(1, 4), 101, for_writing)
  add_process(71, middle)
  open_pipe(71, 0, 101, for_reading)
  open_pipe(71, 1, 102, for_writing)
  add_process(72, last)
  open_pipe(72, 0, 102, for_reading)
  expect is_reading_terminal(:x86, 70) == (middle == reads and last == reads)
}

// How one program's output can be the next one's input, and the descriptor that that one reads.
table Link      | mount: Int | input: Int | has_two_ends: Bool {
  pipe          | 15         | 0          | false
  other_pipe    | 15         | 3          | false
  named         | 32         | 0          | false
  other_named   | 32         | 3          | false
  shared_memory | 35         | 0          | false
  socket        | 9          | 0          | true
  terminal      | 34         | 0          | true
}

type Doing = waiting | sleeping | running
type Chain = List<(Link, Doing)> where it.size <= 4

test "however programs are chained, the first only counts if each is waiting for its input" (
  chain: Chain,
) {
  add_process(70, "0 0x0 0x7ffd 0x1", children: "71")
  for at, (link, doing) in chain {
    (pid, inode) = (71 + at, 100 + at)
    syscall: Text = match doing {
      :waiting => "0 0x{link.input} 0x7ffd 0x1"
      :sleeping => "230 0x0 0x0"
      :running => "running"
    }

    add_process(pid, syscall, children: "{pid + 1}")
    if link.has_two_ends {
      open_file(pid - 1, 1, link.mount, inode + 100, for_both)
      open_file(pid, link.input, link.mount, inode, for_both)
    } else {
      open_file(pid - 1, 1, link.mount, inode, for_writing)
      open_file(pid, link.input, link.mount, inode, for_reading)
    }
  }

  expect is_reading_terminal(:x86, 70) == chain.all(((_, doing)) => doing is :waiting)
}

// The ways for a wrapper to wait for its descriptor 3.
table Way | syscall: Str {
  read    | "0 0x3 0x7ffd 0x1"
  recv    | "45 0x3 0x7ffd 0x1"
  select  | "270 0x4 0x8 0x0"
  poll    | "7 0x10 0x2 0xffffffff"
  epoll   | "232 0x9 0x7f 0x4"
}

// It may be asleep in the same calls, for a time or for something else.
table Pause     | syscall: Str {
  sleep         | "230 0x0 0x0"
  running       | "running"
  child         | "61 0xffffffff 0x7ffd"
  other_read    | "0 0x5 0x7ffd 0x1"
  empty_select  | "270 0x0 0x0 0x0"
  narrow_select | "270 0x3 0x8 0x0"
  empty_poll    | "7 0x10 0x0 0x46"
}

data Wrapper { is_socket: Bool, way: Way, pause: Pause? }

test "whatever wraps its output and its errors, it only counts if each wrapper is waiting" (
  on_output: Wrapper?,
  on_error: Wrapper?,
  is_fed_by_socket: Bool,
) {
  add_process(70, "0 0x0 0x7ffd 0x1", children: "71 72 73")
  add_process(71, "0 0x0 0x7ffd 0x1")
  if is_fed_by_socket { open_file(71, 0, Link.socket.mount, 300, for_both) }
  for (stream, wrapped) in [(1, on_output), (2, on_error)] {
    wrapper = wrapped else continue
    (pid, inode) = (71 + stream, 100 * stream)
    add_process(pid, wrapper.pause?.syscall else wrapper.way.syscall)
    Fs.files["/proc/{pid}/task/{pid}/fdinfo/9"] = "{epoll}tfd: 3 events: 19 data: 0\n".bytes
    if wrapper.is_socket {
      open_file(71, stream, Link.socket.mount, inode, for_both)
      open_file(pid, 3, Link.socket.mount, inode + 50, for_both)
    } else {
      open_pipe(71, stream, inode, for_writing)
      open_pipe(pid, 3, inode, for_reading)
    }
  }

  // If the calculator reads the terminal itself, nothing else does.
  if not is_fed_by_socket { add_process(70, "61 0x47 0x7ffd", children: "71 72 73") }
  expect is_reading_terminal(:x86, 70) == (on_output?.pause is none and on_error?.pause is none)
}

test "a relay doesn't count while one of its threads is passing output on" {
  state = each("S", "R")
  add_process(70, "0 0x0 0x7ffd 0x1", children: "71 72")
  add_process(71, "0 0x0 0x7ffd 0x1")
  open_file(71, 0, Link.socket.mount, 100, for_both)
  add_process(72, "", state: state)
  expect is_reading_terminal(:x86, 70) == (state == "S")
}

test "output that goes to a device, or to a file that nothing reads, feeds nothing" {
  (mount, helpers_input) = each((31, 100), (32, 200))
  add_process(70, "0 0x0 0x7ffd 0x1", children: "71")
  open_file(70, 1, mount, 100, for_writing)
  add_process(71, "running")
  open_file(71, 0, mount, helpers_input, for_reading)
  expect is_reading_terminal(:x86, 70)
}

test "a reader whose output goes to a process that can't be seen doesn't count" {
  add_process(70, "0 0x0 0x7ffd 0x1")
  open_pipe(70, 1, 101, for_writing)
  expect not is_reading_terminal(:x86, 70)
}

test "a busy helper that it doesn't feed makes no difference" {
  add_process(70, "0 0x0 0x7ffd 0x1", children: "71")
  open_pipe(70, 3, 101, for_reading)
  open_pipe(70, 4, 102, for_writing)
  add_process(71, "running")
  open_pipe(71, 0, 101, for_reading)
  expect is_reading_terminal(:x86, 70)
}
