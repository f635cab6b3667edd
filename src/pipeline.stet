// Judges whether a command is waiting for its terminal: one of its threads has to be, and so does
// each program that passes on its input or its output. Whatever can't be read from /proc counts as
// not waiting, which at worst looks like a hang.
import ./procfs { File, Processor, Thread }
import ./relays

pub fn is_reading_terminal(processor: Processor, pid: Int) -> Bool {
  terminal = procfs.terminal_of(pid) else return false
  threads = procfs.threads_under(processor, pid)
  are_relays_idle(threads, terminal) and threads.any(thread => {
    thread.awaits(:known, file => thread.is_terminal(file, terminal))
      and thread.terminal() == terminal
      and are_outputs_idle(thread, threads)
  })
}

// Each relayed input has to have a reader that's waiting.
fn are_relays_idle(threads: [Thread], terminal: Int) -> Bool {
  inputs = relays.inputs(threads, terminal)
  for input in inputs {
    reader =
      threads.first_where(thread => thread.awaits(:known, file => file == input)) else return false
    if not are_outputs_idle(reader, threads) { return false }
  }

  // A thread that's running may be passing on the rest of a line.
  inputs.is_empty() or not threads.any(thread => thread.is_running())
}

// Something that another program may read.
data Output { file: File, is_socket: Bool = false }

// In `cat | calc`, cat is reading even while the calculator is in the middle of a line, and in
// `calc | tee` the calculator is while tee is. So each pipe or socket that a reader feeds has to
// have a reader that's waiting too, and so on down the pipeline.
fn are_outputs_idle(first: Thread, threads: [Thread]) -> Bool {
  inputs = Set.of(threads.filter_map(thread => thread.descriptor(0)?.file))
  var writers: List<Thread> = [first], followed = Set<File>()
  while writers.pop() is some(writer) {
    for output in outputs_of(writer, inputs, threads) else return false {
      if not followed.add(output.file) { continue }
      readers = if output.is_socket {
        relays.socket_readers(threads, writer, output.file.mount)
      } else {
        pipe_readers(threads, output.file)
      }

      writers.append(readers else return false)
    }
  }

  true
}

// Those are any of `inputs` that it writes, and its standard output and error if they're pipes or
// sockets, or one of `threads` reads them. A device such as /dev/null isn't one.
fn outputs_of(writer: Thread, inputs: Set<File>, threads: [Thread]) -> List<Output>? {
  mounts = try writer.mounts()
  var outputs = List<Output>()
  for number in try writer.open_numbers() {
    descriptor = try writer.descriptor(number)
    (file, access) = (descriptor.file, descriptor.access)
    is_input = inputs.has(file) and access is :write
    if access is :read or not (is_input or number is 1 | 2) { continue }

    match mounts.kind_of(descriptor) {
      :socket => outputs.push(Output { file, is_socket: true })
      :pipe => outputs.push(Output { file })
      :named(mount) if mount.has_devices() or access is :both => {}
      :named(_) => if is_input or threads.any(thread => thread.has_open(file, :read)) {
        outputs.push(Output { file })
      }
    }
  }

  outputs
}

// Returns the threads that would pass on what's written to a pipe, or none if one may be doing so.
fn pipe_readers(threads: [Thread], pipe: File) -> List<Thread>? {
  reader = threads.first_where(thread => thread.awaits(:possible, file => file == pipe))
  if reader is some(waiting) { return [waiting] }

  // A wrapper may hide the calculator's errors in a pipe that it doesn't read until the end.
  holders = threads.filter(thread => thread.has_open(pipe, :read))
  if holders.is_empty() { return none }
  if holders.all(holder => only_awaits_writers(holder, pipe)) { [] } else { none }
}

fn only_awaits_writers(thread: Thread, pipe: File) -> Bool {
  children = thread.children() else return false
  thread.awaits_child()
    and not children.is_empty()
    and children.all(child => child.has_open(pipe, :write))
}
