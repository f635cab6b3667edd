// These use files like Linux's. test/terminal.sh tries the real ones.
import system { FakeDisk }

with Fs, Disk, FileInfo, FileControl = FakeDisk.new()

const mounts = "32 2 254:0 / / rw - ext4 /dev/vda rw\n34 31 0:30 / /dev/pts rw - devpts devpts rw\n"

// Its terminal is /dev/pts/2, which is descriptor 0. Descriptor 5 is a pipe, and 6 is a file with
// the terminal's inode number. The epoll at 7 waits to read the terminal, and the one at 8 to
// write.
fn add_process(pid: Int, syscall: Str, state: Str = "S", children: Str = "") {
  stat = "{pid} (old) R calc) {state} 1 {pid} {pid} 34818 {pid} 4194304\n"
  Fs.files["/proc/{pid}/stat"] = stat.bytes
  for (name, contents) in [
    ("stat", stat[..]),
    ("syscall", syscall),
    ("children", children),
    ("mountinfo", mounts),
    ("fdinfo/0", "pos:\t0\nmnt_id:\t34\nino:\t5\n"),
    ("fdinfo/5", "pos:\t0\nmnt_id:\t15\nino:\t5\n"),
    ("fdinfo/6", "pos:\t0\nmnt_id:\t32\nino:\t5\n"),
    ("fdinfo/7", "ino:\t9\ntfd:  5 events: 19 data: 0\ntfd:  0 events: 8000201b data: 1\n"),
    ("fdinfo/8", "ino:\t9\ntfd:  5 events: 19 data: 0\ntfd:  0 events: 1c data: 1\n"),
  ] {
    Fs.files["/proc/{pid}/task/{pid}/{name}"] = contents.bytes
  }
}

test "read, select and epoll on the terminal are all waits for it" {
  add_process(
    70,
    each("0 0x0 0x7ffd 0x1", "3 0x0 0x80 0x1", "270 0x1 0x7ffd 0x0", "232 0x7 0x7f 0x4"),
  )
  expect is_reading_terminal(:x86, 70) and not is_reading_terminal(:generic, 70)
}

test "running, sleeping and waiting for something else aren't" {
  add_process(
    70,
    each("running", "230 0x0 0x0", "23 0x0 0x0", "0 0x5 0x7f", "0 0x6 0x7f", "232 0x8 0x7f", ""),
  )
  expect not is_reading_terminal(:x86, 70)
}

test "a process that's stopped, or gone, isn't reading" {
  add_process(70, "0 0x0 0x7ffd 0x1", state: "T")
  expect not is_reading_terminal(:x86, each(70, 71))
}

test "the reader may be a child of a wrapper script" {
  add_process(70, "61 0xffffffff 0x7ffd", children: "71 72 ")
  add_process(71, "0 0x0 0x7ffd 0x1")
  expect is_reading_terminal(:x86, 70)
}

expect devpts_inode((136 << 8) + 2) == 5
expect devpts_inode((1 << 20) + (136 << 8) + 44) == 303
