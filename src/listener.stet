// Waits until the calculator asks something, or has dealt with a key.
//
// Text can't show that a line is finished: "WEIGHT?" may go on with " IN POUNDS" a minute later.
// So a question only counts once the system reports that the calculator is reading its terminal.
import tasks
import ./calculator { Calculator }
import ./description { Prompt }
import ./pattern { Pattern }
import ./printout { Cursor, Printout }
import ./reply { Line, MarkedLine }

pub data Patience {
  // How long the calculator may take to get from an answer to its next question.
  timeout: Duration,
  // If this is set, a known prompt counts after this much silence, and the system isn't asked.
  silence: Duration? = none,
}

// All that it takes to wait for the next output and read it.
pub data Listener {
  patience: Patience,
  prompts: [Prompt],
  banner: [Pattern],
  // The answers whose echoes may come back.
  typed: [Text],
  // Where the output goes on from.
  cursor: Cursor,
}

// The batch was told to stop.
pub data Interrupted {}

// Why the calculator is of no more use. One that has hung may be showing a known prompt.
pub type Loss = hung(showing: Text?) | runaway | ended(how: Text)

pub type Ending = prompt(name: Text) | unfamiliar | lost(Loss)

// `echoed` is all that has been printed for the answer so far, which is yet to be read.
pub type AfterKey = taken(echoed: List<u8>) | lost(Heard, Loss)

// One page of a reply.
pub data Heard {
  // What a person would have seen. Its drafts have been moved to `lines`.
  printed: Printout,
  // Its lines that aren't blank, and those that were rubbed out. All are searched for complaints.
  lines: List<MarkedLine>,
}

pub fn Heard.unmarked(self) -> List<Line> { @lines.map(marked => marked.line) }

// The lines that prompts and results are read from.
pub fn Heard.standing(self) -> List<Line> {
  claim result == reply.left_standing(@unmarked())

  @lines.filter_map(marked => if marked.line.is_rubbed_out { none } else { marked.line })
}

// What's left for one answer's reply, including any further pages of it.
pub type Allowance { deadline: MonotonicTime, bytes: Int }

// This is some 200 printed pages. More in one reply is an endless loop, which would otherwise fill
// the memory and the disk.
const max_reply_bytes = 1 << 20

// How long the terminal has to be quiet before the system is asked.
const settling_time = 10ms

// Keys take a moment to reach the calculator, which until then is still reading for its last
// question. So a question isn't called unfamiliar until it has stood for this long.
const second_look = 500ms

// For the same reason, a key that has no echo is given this long to arrive.
const unechoed_key_time = 200ms

pub fn Allowance.new(patience: Patience) -> Allowance {
  Allowance { deadline: Clock.monotonic() + patience.timeout, bytes: max_reply_bytes }
}

spec fn received_bytes() -> [u8] {
  Calculator.receive.calls.flat_map(call => if call.result is some(:output(bytes)) {
    bytes
  } else {
    []
  })
}

// The calculator is reading, and has printed nothing more.
spec fn is_waiting(patience: Patience) -> Bool {
  (patience.silence is not none or last Calculator.activity returned :reading)
    and last Calculator.receive returned :nothing
}

// No byte is left out of what's read and searched, and a line is marked as the banner just if it
// fits one of its patterns.
spec fn has_all_output(heard: Heard, so_far: [u8], banner: [Pattern]) -> Bool {
  last Listener.interpret(_, output) returned (whole, _)
    and output == so_far + received_bytes()
    and identical(whole.lines, heard.lines)
    and every marked in heard.lines {
      marked.is_banner == banner.any(listed => listed.matches(marked.line.text))
    }
}

// Listens up to the next question. `so_far` is the output that has already been received.
pub fn Listener.await_question(self, edit allowance: Allowance, so_far: [u8]) -> (Heard, Ending) {
  claim if succeeds and result is (heard, :prompt(name)) {
    is_waiting(@patience)
      and reply.recognize(heard.standing(), @prompts) is some(at)
      and @prompts[at].name == name
  }

  claim if succeeds { has_all_output(result.0, so_far, @banner) }
  claim Calculator.send never called

  var intake = Intake.new(so_far, edit allowance)
  loop {
    invariant intake.output == so_far + received_bytes()

    (received, seems_ready) = look(@patience, intake)
    if seems_ready {
      (heard, ending) = @interpret(intake.output)
      is_settled = @patience.silence is none and intake.quiet() >= second_look
      if ending is not :unfamiliar or is_settled { return (heard, ending) }
    }

    cutoff = intake.add(received, edit allowance) else continue
    (heard, ending) = @interpret(intake.output)
    if cutoff is :out_of_time and ending is :unfamiliar and @has_fallen_silent(heard, intake) {
      return (heard, :unfamiliar)
    }

    return (heard, :lost(loss_at(cutoff, ending, intake.quiet())))
  }
}

// When only silence can be judged, a long calculation looks just like an unfamiliar question. So
// this is only asked once it has had all of its time.
fn Listener.has_fallen_silent(self, heard: Heard, intake: Intake) -> Bool {
  @patience.silence is some(silence)
    and intake.quiet() >= silence
    and heard.standing().any(line => not line.may_be_echo)
}

// Listens until the calculator has dealt with a key in the middle of an answer. `so_far` is what it
// printed for the earlier ones. Each key has all of the timeout, since with --silence each takes
// that long.
pub fn Listener.await_key(self, so_far: [u8]) -> AfterKey {
  claim if succeeds {
    match result {
      :taken(echoed) => is_waiting(@patience) and echoed == so_far + received_bytes()
      :lost(heard, _) => has_all_output(heard, so_far, @banner)
    }
  }

  claim Calculator.send never called

  var allowance = Allowance.new(@patience), intake = Intake.new(so_far, edit allowance)
  loop {
    invariant intake.output == so_far + received_bytes()

    (received, seems_ready) = look(@patience, intake)
    if seems_ready and (intake.output.size > so_far.size or intake.quiet() >= unechoed_key_time) {
      return :taken(intake.output)
    }

    cutoff = intake.add(received, edit allowance) else continue
    (heard, ending) = @interpret(intake.output)
    return :lost(heard, loss_at(cutoff, ending, intake.quiet()))
  }
}

// Returns what has come, and whether the calculator seems to be waiting with nothing more to say.
fn look(patience: Patience, intake: Intake) -> (Calculator.receive, Bool) {
  received = Calculator.receive(settling_time)
  if received is not :nothing or not seems_to_wait(patience, intake.quiet()) {
    return (received, false)
  }

  // It may have printed the rest of its question just before it began to read.
  rest = Calculator.receive(0s)
  (rest, rest is :nothing)
}

fn seems_to_wait(patience: Patience, quiet: Duration) -> Bool {
  if patience.silence is some(silence) {
    quiet >= silence
  } else {
    Calculator.activity() is :reading
  }
}

// The output that one wait has collected.
type Intake { output: List<u8>, quiet_since: MonotonicTime }

// Why a wait can't go on.
type Cutoff = out_of_time | too_long | ended(how: Text)

fn Intake.new(so_far: [u8], edit allowance: Allowance) -> Intake {
  allowance.bytes -= so_far.size
  Intake { output: so_far, quiet_since: Clock.monotonic() }
}

fn Intake.quiet(self) -> Duration { Clock.monotonic() - @quiet_since }

fn Intake.add(edit self, received: Calculator.receive, edit allowance: Allowance) -> Cutoff? {
  if tasks.is_canceled() { fail Interrupted {} }
  match received {
    :nothing => {}
    :timed_out | :canceled => fail Interrupted {}
    :malformed => return :ended("lost its terminal")
    :ended(how) => return :ended(how)
    :output(bytes) => {
      @output.extend(bytes)
      allowance.bytes -= bytes.size
      @quiet_since = Clock.monotonic()
    }
  }

  if allowance.bytes < 0 { return :too_long }
  if Clock.monotonic() >= allowance.deadline { :out_of_time } else { none }
}

// `ending` is what the output would have meant, had the calculator been waiting after it.
fn loss_at(cutoff: Cutoff, ending: Ending, quiet: Duration) -> Loss {
  match (cutoff, ending) {
    (:ended(how), _) => :ended(how)
    (:too_long, _) => :runaway
    (:out_of_time, :lost(loss)) => loss
    (:out_of_time, :prompt(name)) if quiet >= second_look => :hung(name)
    (:out_of_time, _) => :hung(none)
  }
}

// Takes the output to end with a question.
fn Listener.interpret(self, output: [u8]) -> (Heard, Ending) {
  var printed = printout.read(output, @cursor)
  lines = reply.mark_echoes(printed, @typed)
  printed.drafts = []
  var ending = Ending.unfamiliar, prompt_size: Size = 0
  if printed.lacks_drafts {
    // One of them could have been a complaint.
    ending = :lost(:runaway)
  } else if reply.recognize(reply.left_standing(lines), @prompts) is some(at) {
    ending = :prompt(@prompts[at].name)
    prompt_size = @prompts[at].lines.size
  }

  (Heard { printed, lines: reply.mark(lines, prompt_size, @banner) }, ending)
}
