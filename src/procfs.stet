// Asks Linux whether a process, or one that it has started, is asleep waiting for its terminal.
// proc(5) describes the files.
import file_details
import io

// The system calls that can wait for input, or for a child to end.
type Wait = read | select | poll | epoll | child

pub type Processor = x86 | generic

pub fn Processor.named(machine: Str) -> Processor? {
  match machine {
    "x86_64" => :x86
    "aarch64" | "riscv64" => :generic
    else => none
  }
}

// An old calculator may be a 32-bit program, whose read and readv are 3 and 145. The 64-bit calls
// with those numbers don't sleep on a terminal. recvfrom, recvmsg and splice count as reads.
table wait_of(processor: Processor, call: Int) -> Wait? {
  :x86     | 0 or 19 or 3 or 145 => :read
  :x86     | 45 or 47 or 275     => :read
  :x86     | 23 or 270           => :select
  :x86     | 7 or 271            => :poll
  :x86     | 232 or 281 or 441   => :epoll
  :x86     | 61 or 247           => :child
  :generic | 63 or 65            => :read
  :generic | 207 or 212 or 76    => :read
  :generic | 72                  => :select
  :generic | 73                  => :poll
  :generic | 22 or 441           => :epoll
  :generic | 260 or 95           => :child
  _        | _                   => none
}

// A process can end at any moment, and takes its files with it, and those of a set-id program are
// closed to us. So whatever can't be read counts as not waiting, which at worst looks like a hang.
pub fn is_reading_terminal(processor: Processor, pid: Int) -> Bool {
  terminal = read_status("/proc/{pid}")?.terminal else return false
  threads = threads_under(pid)
  are_relays_idle(processor, threads, terminal) and threads.any(thread => {
    is_waiting(processor, thread, input => is_terminal(thread, input, terminal) == true)
      and read_status(thread)?.terminal == terminal
      and are_outputs_idle(processor, thread, threads)
  })
}

// The folders of a process's threads, and of those of all that it has started.
fn threads_under(pid: Int) -> List<Path> {
  var processes: List<Int> = [pid], threads = List<Path>()
  while processes.pop() is some(process) {
    for thread in io.list_names("/proc/{process}/task") catch _ { continue } {
      folder: Path = "/proc/{process}/task/{thread}"
      threads.push(folder)
      processes.append(children_of(folder) else continue)
    }
  }

  threads
}

fn children_of(thread: Path) -> List<Int>? {
  (try read_file("{thread}/children")).words().filter_map(child => child.to_int())
}

// The two ends of a socket or a second terminal can't be matched up. So any that's a program's
// standard input is taken to be fed from our terminal, and has to have a reader that's waiting.
fn are_relays_idle(processor: Processor, threads: [Path], terminal: Int) -> Bool {
  var inputs = Set<File>(), is_relayed = false
  for thread in threads {
    input = read_descriptor(thread, 0) else continue
    if not inputs.add(input.file) or not is_relay(thread, input, terminal) { continue }
    reader = threads.first_where(other => {
      is_waiting(processor, other, at => read_descriptor(other, at)?.file == input.file)
    }) else return false

    if not are_outputs_idle(processor, reader, threads) { return false }
    is_relayed = true
  }

  // A thread that's running may be passing on the rest of a line.
  not is_relayed or not threads.any(thread => read_status(thread)?.state == "R")
}

fn is_relay(thread: Path, input: Descriptor, terminal: Int) -> Bool {
  mounts = read_file("{thread}/mountinfo") else return false

  // Neither a socket nor a pipe is on a mount that's listed, but a pipe only goes one way.
  mount = find_mount(mounts, input.file.mount) else return input.access is :both
  mount.is_devpts and input.file.inode != devpts_inode(terminal)
}

// In `cat | calc`, cat is reading even while the calculator is in the middle of a line, and in
// `calc | tee` the calculator is while tee is. So each pipe or socket that a reader feeds has to
// have a reader that's waiting too, and so on down the pipeline.
fn are_outputs_idle(processor: Processor, first: Path, threads: [Path]) -> Bool {
  inputs = Set.of(threads.filter_map(thread => read_descriptor(thread, 0)?.file))
  var writers: List<Path> = [first], followed = Set<File>()
  while writers.pop() is some(writer) {
    for output in outputs_of(writer, inputs, threads) else return false {
      if not followed.add(output.file) { continue }
      readers = if output.access is :both {
        socket_readers(processor, threads, writer, output.file.mount)
      } else {
        pipe_readers(processor, threads, output.file)
      }

      writers.append(readers else return false)
    }
  }

  true
}

// Those are any of `inputs` that it writes, and its standard output and error if they're pipes or
// sockets, or one of `threads` reads them. A device such as /dev/null isn't one.
fn outputs_of(thread: Path, inputs: Set<File>, threads: [Path]) -> List<Descriptor>? {
  mounts = try read_file("{thread}/mountinfo")
  var outputs = List<Descriptor>()
  for number in try open_descriptors(thread) {
    descriptor = try read_descriptor(thread, number)
    is_input = inputs.has(descriptor.file) and descriptor.access is :write
    if descriptor.access is :read or not (is_input or number is 1 | 2) { continue }

    // A socket, or a pipe with no name, is on no mount that's listed.
    if find_mount(mounts, descriptor.file.mount) is some(listed) {
      if listed.has_devices() or descriptor.access is :both { continue }
      if not is_input and not threads.any(other => has_open(other, descriptor.file, :read)) {
        continue
      }
    }

    outputs.push(descriptor)
  }

  outputs
}

// Returns the threads that would pass on what's written to a pipe, or none if one may be doing so.
fn pipe_readers(processor: Processor, threads: [Path], pipe: File) -> List<Path>? {
  if threads.first_where(thread => awaited_files(processor, thread).has(pipe)) is some(reader) {
    return [reader]
  }

  // A wrapper may hide the calculator's errors in a pipe that it doesn't read until the end.
  holders = threads.filter(thread => has_open(thread, pipe, :read))
  if holders.is_empty() { return none }
  if holders.all(holder => only_awaits_writers(processor, holder, pipe) == true) {
    []
  } else {
    none
  }
}

fn only_awaits_writers(processor: Processor, thread: Path, pipe: File) -> Bool? {
  children = try children_of(thread)
  (try read_call(processor, thread)).wait is :child
    and not children.is_empty()
    and children.all(child => has_open("/proc/{child}/task/{child}", pipe, :write))
}

// The same for sockets, which are all on one mount. Their ends can't be matched up, so they're
// counted: as many others have to be waited for as there are outputs.
fn socket_readers(processor: Processor, threads: [Path], writer: Path, mount: Int) -> List<Path>? {
  outputs = Set.of(threads.flat_map(thread => sockets_at(thread, [1, 2], mount)))
  var readers = List<Path>(), awaited = Set<File>()
  for thread in threads {
    ends =
      awaited_files(processor, thread).filter(file => file.mount == mount and not outputs.has(file))
    if not ends.is_empty() { readers.push(thread) }
    awaited.extend(ends)
  }

  // The writer's own input can't be the other end of its output.
  for_writer = awaited.difference(Set.of(sockets_at(writer, [0], mount)))
  written = Set.of(sockets_at(writer, [1, 2], mount))
  if awaited.size >= outputs.size and for_writer.size >= written.size { readers } else { none }
}

fn sockets_at(thread: Path, numbers: [Int], mount: Int) -> List<File> {
  numbers
    .filter_map(number => read_descriptor(thread, number)?.file)
    .filter(file => file.mount == mount)
}

fn has_open(thread: Path, file: File, access: Access) -> Bool {
  numbers = open_descriptors(thread) else return false
  numbers.any(number => read_descriptor(thread, number) == Descriptor { file, access })
}

fn open_descriptors(thread: Path) -> List<Int>? {
  names = io.list_names("{thread}/fdinfo") catch _ { return none }
  names.filter_map(name => name.to_int())
}

// A pipe's two ends are the same file.
data File { mount: Int, inode: Int }
type Access = read | write | both
data Descriptor { file: File, access: Access }

fn read_descriptor(thread: Path, number: Int) -> Descriptor? {
  info = try read_file("{thread}/fdinfo/{number}")
  Descriptor {
    file: File { mount: try field(info, "mnt_id:"), inode: try field(info, "ino:") },
    // The flags are in octal, and end with O_RDONLY, O_WRONLY or O_RDWR, which are 0, 1 and 2.
    access: try Access.all.get((try field(info, "flags:")) % 10),
  }
}

fn read_file(path: Path) -> Text? {
  io.read(path).utf8_lossy() catch _ { return none }
}

// `state` is S if it's asleep and R if it's running. `terminal` is the device number of the
// controlling terminal.
data Status { state: Text, terminal: Int }

fn read_status(folder: Path) -> Status? {
  stat = try read_file("{folder}/stat")

  // The fields come after the program's name, which may have any characters in it.
  fields = (try stat.cut_last(')').1).words().list()
  [state, _, _, _, terminal, ..] = fields else return none
  Status { state, terminal: try terminal.to_int() }
}

fn is_waiting(processor: Processor, thread: Path, is_wanted: fn(Int) -> Bool) -> Bool {
  call = read_call(processor, thread) else return false
  watched = watched_descriptors(thread, call) else return false
  watched.any(descriptor => is_wanted(descriptor)) and is_asleep(thread)
}

// A process that has been stopped still shows the call that it was in.
fn is_asleep(thread: Path) -> Bool { read_status(thread)?.state == "S" }

// The files that a wrapper is waiting for.
fn awaited_files(processor: Processor, thread: Path) -> List<File> {
  call = read_call(processor, thread) else return []
  numbers =
    (watched_descriptors(thread, call) else listable_descriptors(thread, call)) else return []
  files = numbers.filter_map(number => read_descriptor(thread, number)?.file)
  if is_asleep(thread) { files } else { [] }
}

// A call that a thread is in, with its first two arguments. A negative one is none.
data Call { wait: Wait, first: Int?, second: Int? }

fn read_call(processor: Processor, thread: Path) -> Call? {
  syscall = try read_file("{thread}/syscall")
  [number, first, second, ..] = syscall.words().list() else return none
  Call {
    wait: try wait_of(processor, try number.to_int()),
    first: first.trim_prefix("0x").parse_digits(16),
    second: second.trim_prefix("0x").parse_digits(16),
  }
}

// Returns the descriptors on which a thread is known to be waiting for input.
fn watched_descriptors(thread: Path, call: Call) -> List<Int>? {
  argument = try call.first
  match call.wait {
    :read => [argument]
    // select's sets are in the process's memory. But if it has a set to read, and only room for one
    // descriptor, that's standard input. This is how readline waits.
    :select => if argument == 1 and call.second != 0 { [0] } else { none }
    :epoll => (try read_file("{thread}/fdinfo/{argument}")).lines().filter_map(epoll_input)
    :poll | :child => none
  }
}

// The lists of select and poll can't be seen. So one that isn't empty is taken to have all that the
// thread could read, and that it has room for. But not standard input, or a calculator in a
// pipeline would seem to wait for keys whenever it waited for anything.
fn listable_descriptors(thread: Path, call: Call) -> List<Int>? {
  if call.wait is not :select | :poll or call.second == 0 { return none }
  room = try call.first
  (try open_descriptors(thread)).filter(number => {
    number > 0
      and (call.wait is :poll or number < room)
      and read_descriptor(thread, number)?.access != :write
  })
}

fn epoll_input(line: Str) -> Int? {
  ["tfd:", descriptor, "events:", events, ..] = line.words().list() else return none
  is_for_input = (try events.parse_digits(16)) % 2 == 1
  if is_for_input { descriptor.to_int() } else { none }
}

// Whether a descriptor is open on the terminal, by the terminal's own name or as /dev/tty.
fn is_terminal(thread: Path, descriptor: Int, terminal: Int) -> Bool? {
  file = (try read_descriptor(thread, descriptor)).file
  mount = try find_mount(try read_file("{thread}/mountinfo"), file.mount)
  if mount.is_devpts { return file.inode == devpts_inode(terminal) }
  if mount.place is not "/dev" | "/dev/tty" { return false }
  alias = file_details.metadata("/dev/tty", true) catch _ { return none }
  alias?.inode == file.inode
}

fn field(info: Str, label: Str) -> Int? {
  line = try info.lines().first_where(each => each.starts_with(label))
  line.trim_prefix(label).trim().to_int()
}

data Mount { place: Text, is_devpts: Bool }

fn Mount.has_devices(self) -> Bool {
  @place == "/dev" or (@place.starts_with("/dev/") and @place != "/dev/shm")
}

fn find_mount(mounts: Str, id: Int) -> Mount? {
  line = try mounts.lines().first_where(each => each.starts_with("{id} "))
  Mount { place: try line.words().get(4), is_devpts: line.contains(" - devpts ") }
}

// /dev/pts/N has the minor number N, whose bits are on both sides of the major's, and the inode
// N + 3.
fn devpts_inode(device: Int) -> Int { device % 256 + device / (1 << 20) * 256 + 3 }
