// Sockets and second terminals. Unlike a pipe's, their two ends can't be matched up in /proc, so
// who is at the other end has to be inferred.
import ./procfs { File, Thread }

// Any that's a program's standard input is taken to be fed from our terminal.
pub fn inputs(threads: [Thread], terminal: Int) -> List<File> {
  var seen = Set<File>(), relayed = List<File>()
  for thread in threads {
    input = thread.descriptor(0) else continue
    if not seen.add(input.file) { continue }
    mounts = thread.mounts() else continue
    is_relayed = match mounts.kind_of(input) {
      :socket => true
      :pipe => false
      :named(mount) => mount.has_other_terminal(input.file, terminal)
    }

    if is_relayed { relayed.push(input.file) }
  }

  relayed
}

// Returns the threads that would pass on what `writer` prints to a socket, or none if one may be
// doing so. Sockets are all on one mount, and their ends are counted: as many others have to be
// waited for as there are outputs.
pub fn socket_readers(threads: [Thread], writer: Thread, mount: Int) -> List<Thread>? {
  outputs = Set.of(threads.flat_map(thread => sockets_at(thread, [1, 2], mount)))
  var readers = List<Thread>(), awaited = Set<File>()
  for thread in threads {
    ends = thread.awaited_files(:possible, file => file.mount == mount and not outputs.has(file))
    if not ends.is_empty() { readers.push(thread) }
    awaited.extend(ends)
  }

  // The writer's own input can't be the other end of its output.
  for_writer = awaited.difference(Set.of(sockets_at(writer, [0], mount)))
  written = Set.of(sockets_at(writer, [1, 2], mount))
  if awaited.size >= outputs.size and for_writer.size >= written.size { readers } else { none }
}

fn sockets_at(thread: Thread, numbers: [Int], mount: Int) -> List<File> {
  numbers.filter_map(number => thread.descriptor(number)?.file).filter(file => file.mount == mount)
}
