// Waits until the calculator asks something.
//
// Text can't show that a line is finished: "WEIGHT?" may go on with " IN POUNDS" a minute later.
// So a question only counts once the system reports that the calculator is reading its terminal.
import tasks
import ./calculator { Calculator }
import ./description { Prompt }
import ./pattern { Pattern }
import ./printout { Cursor, Printout }
import ./reply { Line, MarkedLine }

pub data Patience {
  // How long the calculator may take to get from an answer to its next question.
  timeout: Duration,
  // If this is set, a known prompt counts after this much silence, and the system isn't asked.
  silence: Duration? = none,
}

// The batch was told to stop.
pub data Interrupted {}

pub type Ending =
  | prompt(name: Text)
  | unfamiliar
  // It's waiting in the middle of an answer. This is all that it has printed, which is yet to be
  // read.
  | took_key(output: List<u8>)
  | hung(showing: Text?)
  | runaway
  | ended(how: Text)

pub data Heard {
  // What a person would have seen.
  printed: Printout = Printout {},
  // Its lines that aren't blank, and those that were rubbed out. All are searched for complaints.
  lines: List<MarkedLine> = [],
  ending: Ending,
}

pub fn Heard.unmarked(self) -> List<Line> { @lines.map(marked => marked.line) }
pub fn Heard.standing(self) -> List<Line> { reply.left_standing(@unmarked()) }

// What's left for one answer's reply, including any further pages of it.
pub type Allowance { deadline: MonotonicTime, bytes: Int }

// This is some 200 printed pages. More in one reply is an endless loop, which would otherwise fill
// the memory and the disk.
const max_reply_bytes = 1 << 20

// How long the terminal has to be quiet before the system is asked.
const settling_time = 10ms

// Keys take a moment to reach the calculator, which until then is still reading for its last
// question. So a question isn't called unfamiliar until it has stood for this long.
const second_look = 500ms

// For the same reason, a key that has no echo is given this long to arrive.
const unechoed_key_time = 200ms

pub fn Allowance.new(patience: Patience) -> Allowance {
  Allowance { deadline: Clock.monotonic() + patience.timeout, bytes: max_reply_bytes }
}

spec fn received_bytes() -> [u8] {
  Calculator.receive.calls.flat_map(call => if call.result is some(:output(bytes)) {
    bytes
  } else {
    []
  })
}

// `so_far` is what has already been received, since the cursor was at `cursor`. With
// `is_mid_answer`, it only waits until the calculator has dealt with the latest key.
pub fn listen(
  prompts: [Prompt],
  banner: [Pattern],
  typed: [Text],
  patience: Patience,
  edit allowance: Allowance,
  cursor: Cursor = Cursor {},
  so_far: [u8] = [],
  is_mid_answer: Bool = false,
) -> Heard {
  // A prompt or a key is only reported if the calculator is reading, and has printed nothing more.
  claim if succeeds and result.ending is :prompt(_) | :took_key(_) {
    (patience.silence is not none or last Calculator.activity returned :reading)
      and last Calculator.receive returned :nothing
  }

  claim if succeeds and result.ending is :prompt(name) {
    reply.recognize(result.standing(), prompts) is some(at) and prompts[at].name == name
  }

  // However the reply ends, no byte of it is left out of what's read and searched, or handed back.
  claim if succeeds and result.ending is :took_key(output) {
    is_mid_answer and output == so_far + received_bytes() and result.lines.is_empty()
  }

  claim if succeeds and result.ending is not :took_key(_) {
    last interpret(output, _, _, _, _) returned heard
      and output == so_far + received_bytes()
      and identical(heard.lines, result.lines)
  }

  // A line is marked as the banner just if it fits one of its patterns.
  claim if succeeds {
    every marked in result.lines {
      marked.is_banner == banner.any(listed => listed.matches(marked.line.text))
    }
  }

  claim Calculator.send never called

  var output = copy so_far, quiet_since = Clock.monotonic()
  allowance.bytes -= so_far.size
  loop {
    invariant output == so_far + received_bytes()

    var received = Calculator.receive(settling_time)
    if received is :nothing and seems_to_wait(patience, Clock.monotonic() - quiet_since) {
      // It may have printed the rest of its question just before it began to read.
      received = Calculator.receive(0s)
      if received is :nothing and is_mid_answer {
        if output.size > so_far.size or Clock.monotonic() - quiet_since >= unechoed_key_time {
          return Heard { ending: :took_key(output) }
        }
      } else if received is :nothing {
        heard = interpret(output, cursor, prompts, banner, typed)
        if heard.ending is not :unfamiliar { return heard }
        if patience.silence is none and Clock.monotonic() - quiet_since >= second_look {
          return heard
        }
      }
    }

    if tasks.is_canceled() { fail Interrupted {} }
    match received {
      :nothing => {}
      :timed_out | :canceled => fail Interrupted {}
      :malformed => return Heard {
        ..interpret(output, cursor, prompts, banner, typed),
        ending: :ended("lost its terminal"),
      }
      :ended(how) => return Heard {
        ..interpret(output, cursor, prompts, banner, typed),
        ending: :ended(how),
      }
      :output(bytes) => {
        output.extend(bytes)
        allowance.bytes -= bytes.size
        quiet_since = Clock.monotonic()
      }
    }

    if allowance.bytes < 0 {
      return Heard { ..interpret(output, cursor, prompts, banner, typed), ending: :runaway }
    }

    if Clock.monotonic() >= allowance.deadline {
      heard = interpret(output, cursor, prompts, banner, typed)
      ending = ending_when_late(heard, patience, Clock.monotonic() - quiet_since)
      return Heard { ..heard, ending }
    }
  }
}

fn seems_to_wait(patience: Patience, quiet: Duration) -> Bool {
  if patience.silence is some(silence) {
    quiet >= silence
  } else {
    Calculator.activity() is :reading
  }
}

// Takes the output to end with a question.
fn interpret(
  output: [u8],
  cursor: Cursor,
  prompts: [Prompt],
  banner: [Pattern],
  typed: [Text],
) -> Heard {
  printed = printout.read(output, cursor)
  lines = reply.mark_echoes(printed, typed)
  var ending = Ending.unfamiliar, prompt_size: Size = 0
  if printed.lacks_drafts {
    // One of them could have been a complaint.
    ending = :runaway
  } else if reply.recognize(reply.left_standing(lines), prompts) is some(at) {
    ending = :prompt(prompts[at].name)
    prompt_size = prompts[at].lines.size
  }

  Heard { printed, lines: reply.mark(lines, prompt_size, banner), ending }
}

// When only silence can be judged, a long calculation looks just like an unfamiliar question. So
// it gets all of its time before any escape key is tried.
fn ending_when_late(heard: Heard, patience: Patience, quiet: Duration) -> Ending {
  if heard.ending is :runaway { return :runaway }
  if heard.ending is :prompt(name) {
    return :hung(if quiet >= second_look { name } else { none })
  }

  has_spoken = heard.standing().any(line => not line.may_be_echo)
  if patience.silence is some(silence) and quiet >= silence and has_spoken { return :unfamiliar }
  :hung(none)
}
