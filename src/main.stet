// The command line, the input files and the exit codes.
import cli
import io
import sockets
import system
import tasks
import unix { Process }
import ./archive { Archive, DamagedRecord }
import ./batch
import ./calculator { Calculator }
import ./cases
import ./description { Description }
import ./items { ItemTable }
import ./listener { Interrupted, Listener, Patience }
import ./operator { Attempts, NeverReady }
import ./pretend
import ./procfs { Processor }
import ./pty { Pty }
import ./results { Entry }
import ./session { CannotRun, Session }
import ./stabcalc { Percent }
import ./steps
import ./template { Mistake }
import ./typist

// Each way of typing has claims of its own about what it may type, and there's no other way.
claim never uses Calculator.send except [typist.enter]
claim never uses typist.enter except [Session.press]
claim never uses Session.press except [Session.answer, Session.await_question]
claim never uses Session.answer except [steps.follow, operator.back_out]
claim never uses steps.follow except [operator.enter_case, operator.make_clear]
claim never uses operator.enter_case except [operator.run_case]
claim never uses operator.run_case except [batch.run_pending]

// Nor is there another way to take what the calculator has printed, which could lose a complaint.
claim never uses Calculator.receive except [
  Listener.await_question,
  Listener.await_key,
  Session.expect_no_late_output,
]

claim never uses Listener.await_question except [Session.await_question, Session.press]
claim never uses Listener.await_key except [Session.press]

// A calculator is only started where it's then cleared.
claim never uses Calculator.start except [operator.make_clear]

// An outcome is only saved by the two functions that claim it for its own case.
claim never uses Archive.save except [batch.run_pending]
claim never uses Archive.keep except [batch.try_to_keep]

// Types loading cases into an old stability calculator.
type Subcommand =
  | run(Run)          // run a table of cases, or resume it
  | pretend(Pretend)  // be a temperamental calculator with made-up figures, to practice on

type Wait = Duration where it > 0s, "has to be more than 0s"

data Run {
  cases: cli.File,         // the table of cases, as CSV
  items: cli.File?,        // the table of each load's weights and tanks, as CSV
  prompts: cli.File,       // the description of the calculator's prompts and menus, as JSON
  out: cli.File,           // the folder for the results and the transcripts
  timeout: Wait = 30s,     // how long the calculator may take to ask its next question
  attempts: Attempts = 2,  // how many times to try a case during which it hangs or crashes
  retry: Bool,             // run the cases that were set aside again
  silence: Wait?,          // accept a prompt after this much silence, without asking the system
  program: cli.Setting,    // the calculator
  arguments: cli.Rest,     // its arguments
} where silence is not some(quiet) or quiet < timeout, "--silence has to be less than --timeout"

data Pretend {
  temper: Percent = 5,  // how often each kind of trouble strikes, in percent
  seed: Int?,           // make the same trouble on every run
}

Subcommand is cli.Cli

Run is cli.Cli {
  out as "--out FOLDER", program as "PROGRAM", arguments as "ARGUMENT"
}

Pretend is cli.Cli

table Exit       | code: u8 {
  all_finished   | 0
  some_set_aside | 1
  bad_input      | 2
  stopped_early  | 3
}

fn report(exit: Exit, message: Str) -> u8 {
  io.report(exit.code, "loadrun: {system.unquoted_line(message)}")
}

// Reads one of the user's files, and names it in any mistake.
fn load<T: Owned>(file: cli.File, parse: fn(Str) -> T fails Mistake) -> T {
  text = io.read_text(file.path()) catch e { fail Mistake { message: e.unquoted() } }
  parse(text) catch e { fail Mistake { message: "{file.text()}: {e.message}" } }
}

fn load_items(options: Run, described: Description) -> ItemTable {
  prompts = options.prompts.text()
  match (options.items, described.has_blocks()) {
    (some(file), true) => load(file, text => items.parse(text, described))
    (some(_), false) => fail Mistake { message: "--items needs a block with \"each\" in {prompts}" }
    (none, true) => fail Mistake {
      message: "{prompts} has a block with \"each\", which needs --items",
    }
    (none, false) => ItemTable {}
  }
}

fn run_batch(options: Run) -> List<Entry> {
  // Cases are resumed and typed with the same silence.
  claim before batch.resume(_, _, _, _, _, silence) { silence == options.silence }
  claim before batch.run(_, _, talk, _, _) { talk.patience.silence == options.silence }

  folder = io.real_path(".")
  command = [copy options.program.text()] + options.arguments.texts()
  (described, setup) = load(options.prompts, text => {
    parsed = description.parse(text)
    (parsed, archive.setup_of(text, parsed, folder, command))
  })

  listed = load_items(options, described)
  table = load(options.cases, text => cases.parse(text, described, listed))

  saved = Archive.open(options.out.path()) catch io.Error { reason: :busy, .. } {
    fail Mistake { message: "another run is using {options.out.text()}" }
  }

  for given in [some(options.cases), options.items, some(options.prompts)] {
    if given is some(input) and saved.would_replace(input.path()) {
      fail Mistake { message: "{input.text()} would be replaced by the results" }
    }
  }

  var entries = batch.resume(saved, table, setup, described, options.retry, options.silence)
  var talk = Session.new(described, Patience { timeout: options.timeout, silence: options.silence })
  batch.run(saved, setup, edit talk, edit entries, options.attempts)
  entries
}

fn run_and_report(options: Run) -> u8 {
  entries = run_batch(options) catch e {
    if tasks.is_canceled() {
      return report(:stopped_early, "interrupted. Run it again to resume")
    }

    return match e {
      Mistake(mistake) => report(:bad_input, mistake.message)
      CannotRun(cause) =>
        report(:stopped_early, "can't run {options.program.text()}: {cause.reason}")
      NeverReady(cause) => report(
        :stopped_early,
        "the calculator never got ready: {cause.reason}. See failed-start.txt in {options.out.text()}",
      )
      DamagedRecord(record) =>
        report(:stopped_early, "{record.path} is damaged. Remove it to run its case again")
      Interrupted(_) => report(:stopped_early, "interrupted. Run it again to resume")
      io.Error(cause) => report(:stopped_early, cause.unquoted())
    }
  }

  finished = entries.count(entry => entry.outcome is some(:finished(_)))
  Console.print("{finished} finished, {entries.size - finished} set aside")
  if finished == entries.size { Exit.all_finished.code } else { Exit.some_set_aside.code }
}

fn run_on_terminal(options: Run) -> u8 {
  processor = if Process.uname(:machine) is :ok(machine) { Processor.named(machine) } else { none }
  if processor is none and options.silence is none {
    return report(:bad_input, "this kind of processor needs --silence")
  }

  (code, signal) = sockets.until_signal([:int, :term, :hup], 10s, () => {
    with Calculator = Pty.new(options.program.setting(), options.arguments.texts(), processor) {
      run_and_report(options)
    }
  })

  if signal is some(received) { Signals.exit_with_signal(received) }
  code
}

fn main() -> u8 {
  command = cli.read<Subcommand>("loadrun") catch e { return cli.report(e) }
  match command {
    :run(options) => run_on_terminal(options)
    :pretend(options) => {
      seed = options.seed else Random.below(1 << 32)
      pretend.run(seed, options.temper) catch e { io.report(1, "loadrun: {e}") }
    }
  }
}
