// The real calculator: a child process on a pseudo-terminal.
import exec
import net
import tasks
import ./calculator { Calculator }
import ./pipeline
import ./printout
import ./procfs { Processor }

type Running { child: exec.Child, terminal: net.ConnId }

// `processor` is none on a machine whose system calls aren't known.
pub type Pty { command: Command, processor: Processor?, running: Running? = none }

pub fn Pty.new(program: Setting, arguments: [Text], processor: Processor?) -> Pty {
  Pty { command: exec.any_program(program, arguments), processor }
}

// How long a calculator has to exit, before it's killed.
const grace = 1s

const max_read_bytes = 1 << 16

pub Pty is Calculator {
  fn start(edit self) -> Calculator.start {
    options = exec.Start {
      input: :terminal,
      output: :terminal,
      error: :terminal,
      rows: 24,
      columns: printout.columns,
      // What it prints shouldn't depend on the terminal that the batch was started from.
      settings: [exec.EnvVar { name: "TERM", value: "dumb" }],
      // The command may be a wrapper script, and nothing that it starts may outlive it.
      group: :tree(0s),
    }

    match exec.start(@command, options) {
      :started(child) => {
        terminal = Exec.stream(child, :input) else panic("the input is a terminal")
        @running = Running { child, terminal }
        :started
      }
      :not_runnable => :failed("it isn't a program")
      :failed(:canceled) => :canceled
      :failed(reason) => :failed("{reason}")
    }
  }

  fn stop(edit self) -> Calculator.stop {
    if @running.take() is some(running) { _ = exec.stop(running.child, :hup, grace) }
    :stopped
  }

  fn send(self, keys: Str) -> Calculator.send {
    running = @running else panic("keys are only sent to a calculator that's running")
    match Net.write(running.terminal, keys) {
      :sent | :closed => :sent
      :timed_out => :timed_out
      :canceled => :canceled
      :malformed => :malformed
    }
  }

  fn input_mode(self) -> Calculator.input_mode {
    running = @running else panic("only a calculator that's running has a terminal")
    if Exec.modes(running.terminal) is :ok(modes) and modes.has(:icanon) { :lines } else { :keys }
  }

  fn receive(self, wait: Duration) -> Calculator.receive {
    running = @running else panic("only a calculator that's running is listened to")
    var bytes = List<u8>()

    // A wait that has already run out wouldn't look at the terminal at all.
    is_open = if wait == 0s {
      Net.read_some(running.terminal, edit bytes, max_read_bytes) is :ok(_)
    } else {
      read = tasks.limit_waits(wait, () => Net.read(running.terminal, edit bytes, max_read_bytes))
      read is not :closed | :malformed
    }

    if not bytes.is_empty() { return :output(bytes) }
    if is_open { :nothing } else { :ended(how_it_ended(running.child)) }
  }

  fn activity(self) -> Calculator.activity {
    (some(running), some(processor)) = (@running, @processor) else return :busy
    if pipeline.is_reading_terminal(processor, Exec.pid(running.child)) { :reading } else { :busy }
  }
}

fn how_it_ended(child: exec.Child) -> Text {
  match tasks.limit_waits(grace, () => exec.wait_for_end(child)) {
    :exited(code) => "exited with code {code}"
    :killed(signal) => "was killed by signal {signal}"
    :gone | :timed_out => "closed its terminal"
  }
}
