// Reads what Linux says of a process's threads and their open files, as proc(5) describes.
//
// A process can end at any moment, and takes its files with it, and those of a set-id program are
// closed to us. So any read may come to nothing.
import file_details
import io

// The system calls that can wait for input, or for a child to end.
type Wait = read | select | poll | epoll | child

pub type Processor = x86 | generic

pub fn Processor.named(machine: Str) -> Processor? {
  match machine {
    "x86_64" => :x86
    "aarch64" | "riscv64" => :generic
    else => none
  }
}

// An old calculator may be a 32-bit program, whose read and readv are 3 and 145. The 64-bit calls
// with those numbers don't sleep on a terminal. recvfrom, recvmsg and splice count as reads.
table wait_of(processor: Processor, call: Int) -> Wait? {
  :x86     | 0 or 19 or 3 or 145 => :read
  :x86     | 45 or 47 or 275     => :read
  :x86     | 23 or 270           => :select
  :x86     | 7 or 271            => :poll
  :x86     | 232 or 281 or 441   => :epoll
  :x86     | 61 or 247           => :child
  :generic | 63 or 65            => :read
  :generic | 207 or 212 or 76    => :read
  :generic | 72                  => :select
  :generic | 73                  => :poll
  :generic | 22 or 441           => :epoll
  :generic | 260 or 95           => :child
  _        | _                   => none
}

pub type Thread { processor: Processor, folder: Path }

fn Thread.of(processor: Processor, process: Int, id: Str) -> Thread {
  Thread { processor, folder: "/proc/{process}/task/{id}" }
}

// A process's threads, and those of all that it has started.
pub fn threads_under(processor: Processor, pid: Int) -> List<Thread> {
  var processes: List<Int> = [pid], threads = List<Thread>()
  while processes.pop() is some(process) {
    for id in io.list_names("/proc/{process}/task") catch _ { continue } {
      thread = Thread.of(processor, process, id)
      processes.append(thread.child_ids() else [])
      threads.push(thread)
    }
  }

  threads
}

fn Thread.child_ids(self) -> List<Int>? {
  (try @read("children")).words().filter_map(child => child.to_int())
}

// The first thread of each process that it has started.
pub fn Thread.children(self) -> List<Thread>? {
  (try @child_ids()).map(child => Thread.of(@processor, child, "{child}"))
}

fn Thread.read(self, name: Str) -> Text? { read_file("{@folder}/{name}") }

fn read_file(path: Path) -> Text? {
  io.read(path).utf8_lossy() catch _ { return none }
}

// `state` is S if it's asleep and R if it's running. `terminal` is the device number of the
// controlling terminal.
data Status { state: Text, terminal: Int }

fn read_status(folder: Path) -> Status? {
  stat = try read_file("{folder}/stat")

  // The fields come after the program's name, which may have any characters in it.
  fields = (try stat.cut_last(')').1).words().list()
  [state, _, _, _, terminal, ..] = fields else return none
  Status { state, terminal: try terminal.to_int() }
}

pub fn terminal_of(pid: Int) -> Int? { read_status("/proc/{pid}")?.terminal }
pub fn Thread.terminal(self) -> Int? { read_status(@folder)?.terminal }
pub fn Thread.is_running(self) -> Bool { read_status(@folder)?.state == "R" }
fn Thread.is_asleep(self) -> Bool { read_status(@folder)?.state == "S" }

// A pipe's two ends are the same file.
pub data File { mount: Int, inode: Int }
pub type Access = read | write | both
pub data Descriptor { file: File, access: Access }

pub fn Thread.open_numbers(self) -> List<Int>? {
  names = io.list_names("{@folder}/fdinfo") catch _ { return none }
  names.filter_map(name => name.to_int())
}

fn Thread.read_info(self, number: Int) -> Text? { read_file("{@folder}/fdinfo/{number}") }

pub fn Thread.descriptor(self, number: Int) -> Descriptor? {
  info = try @read_info(number)
  Descriptor {
    file: File { mount: try field(info, "mnt_id:"), inode: try field(info, "ino:") },
    // The flags are in octal, and end with O_RDONLY, O_WRONLY or O_RDWR, which are 0, 1 and 2.
    access: try Access.all.get((try field(info, "flags:")) % 10),
  }
}

fn field(info: Str, label: Str) -> Int? {
  line = try info.lines().first_where(each => each.starts_with(label))
  line.trim_prefix(label).trim().to_int()
}

pub fn Thread.has_open(self, file: File, access: Access) -> Bool {
  numbers = @open_numbers() else return false
  numbers.any(number => @descriptor(number) == Descriptor { file, access })
}

// A call that a thread is in, with its first two arguments. A negative one is none.
data Call { wait: Wait, first: Int?, second: Int? }

fn Thread.call(self) -> Call? {
  syscall = try @read("syscall")
  [number, first, second, ..] = syscall.words().list() else return none
  Call {
    wait: try wait_of(@processor, try number.to_int()),
    first: first.trim_prefix("0x").parse_digits(16),
    second: second.trim_prefix("0x").parse_digits(16),
  }
}

pub fn Thread.awaits_child(self) -> Bool { @call()?.wait == :child }

// Whether a file has to be known to be waited for, or may be one that a select or a poll could
// list.
pub type Certainty = known | possible

// The files, of those that are wanted, from which it's asleep waiting for input.
pub fn Thread.awaited_files(self, certainty: Certainty, is_wanted: fn(File) -> Bool) -> List<File> {
  call = @call() else return []
  numbers = match (@watched_numbers(call), certainty) {
    (some(watched), _) => watched
    (none, :possible) => @listable_numbers(call) else return []
    (none, :known) => return []
  }

  files = numbers.filter_map(number => @descriptor(number)?.file).filter(file => is_wanted(file))

  // A process that has been stopped still shows the call that it was in.
  if files.is_empty() or @is_asleep() { files } else { [] }
}

pub fn Thread.awaits(self, certainty: Certainty, is_wanted: fn(File) -> Bool) -> Bool {
  not @awaited_files(certainty, is_wanted).is_empty()
}

// Returns the descriptors on which a call is known to be waiting for input.
fn Thread.watched_numbers(self, call: Call) -> List<Int>? {
  argument = try call.first
  match call.wait {
    :read => [argument]
    // select's sets are in the process's memory. But if it has a set to read, and only room for one
    // descriptor, that's standard input. This is how readline waits.
    :select => if argument == 1 and call.second != 0 { [0] } else { none }
    :epoll => (try @read_info(argument)).lines().filter_map(epoll_input)
    :poll | :child => none
  }
}

// The lists of select and poll can't be seen. So one that isn't empty is taken to have all that the
// thread could read, and that it has room for. But not standard input, or a calculator in a
// pipeline would seem to wait for keys whenever it waited for anything.
fn Thread.listable_numbers(self, call: Call) -> List<Int>? {
  if call.wait is not :select | :poll or call.second == 0 { return none }
  room = try call.first
  (try @open_numbers()).filter(number => {
    number > 0 and (call.wait is :poll or number < room) and @descriptor(number)?.access != :write
  })
}

fn epoll_input(line: Str) -> Int? {
  ["tfd:", descriptor, "events:", events, ..] = line.words().list() else return none
  is_for_input = (try events.parse_digits(16)) % 2 == 1
  if is_for_input { descriptor.to_int() } else { none }
}

// The mounts that a thread can see.
pub type Mounts { listing: Text }
pub type Mount { place: Text, is_devpts: Bool }

// What a descriptor is open on. A named pipe can't be told from any other file on its mount.
pub type Kind = socket | pipe | named(Mount)

pub fn Thread.mounts(self) -> Mounts? { Mounts { listing: try @read("mountinfo") } }

fn Mounts.find(self, id: Int) -> Mount? {
  line = try @listing.lines().first_where(each => each.starts_with("{id} "))
  Mount { place: try line.words().get(4), is_devpts: line.contains(" - devpts ") }
}

// Neither a socket nor a pipe is on a mount that's listed, but a pipe only goes one way.
pub fn Mounts.kind_of(self, descriptor: Descriptor) -> Kind {
  if @find(descriptor.file.mount) is some(mount) { return :named(mount) }
  if descriptor.access is :both { :socket } else { :pipe }
}

pub fn Mount.has_devices(self) -> Bool {
  @place == "/dev" or (@place.starts_with("/dev/") and @place != "/dev/shm")
}

// Whether one of its files is a pseudo-terminal, but not this one.
pub fn Mount.has_other_terminal(self, file: File, terminal: Int) -> Bool {
  @is_devpts and file.inode != devpts_inode(terminal)
}

// Whether a file that it has open is the terminal, by the terminal's own name or as /dev/tty.
pub fn Thread.is_terminal(self, file: File, terminal: Int) -> Bool {
  mounts = @mounts() else return false
  mount = mounts.find(file.mount) else return false
  if mount.is_devpts { return file.inode == devpts_inode(terminal) }
  if mount.place is not "/dev" | "/dev/tty" { return false }
  alias = file_details.metadata("/dev/tty", true) catch _ { return false }
  alias?.inode == file.inode
}

// /dev/pts/N has the minor number N, whose bits are on both sides of the major's, and the inode
// N + 3.
fn devpts_inode(device: Int) -> Int { device % 256 + device / (1 << 20) * 256 + 3 }
