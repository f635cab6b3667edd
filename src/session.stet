// A conversation with the calculator, and its transcript. Between calls, the calculator is either
// waiting at a question or stopped, so nothing is ever typed ahead.
import printf
import tasks
import ./calculator { Calculator }
import ./complaint { has_complaint }
import ./description { Complaint, Description }
import ./evidence { Page, Recorder }
import ./keys
import ./listener { Allowance, Heard, Interrupted, Patience }
import ./pattern { Pattern }
import ./printout { Cursor }
import ./reply { Line }

pub type Position = stopped | prompt(name: Text) | unfamiliar(question: Text)

// The calculator hung or ended, and has been stopped.
pub data Lost { reason: Text }

// The command can't be run at all.
pub data CannotRun { reason: Text }

pub type Session {
  pub readonly description: Description,
  pub readonly position: Position = :stopped,
  // Every page of the opening or the latest answer's reply, even if it ended in a hang or a crash.
  pub readonly seen: List<Line> = [],
  patience: Patience,
  // The description's, until a fresh calculator has had its first step's keys.
  banner: List<Pattern> = [],
  // The answers in this case so far, whose echoes may come back.
  typed: List<Text> = [],
  cursor: Cursor = Cursor {},
  pub readonly transcript: Text = "",
  pub recorder: Recorder = Recorder.new(),
}

pub fn Session.new(description: Description, patience: Patience) -> Session {
  Session { description, patience }
}

// Replaces the calculator with a fresh one, and waits for its first question.
pub fn Session.restart(edit self) {
  claim if succeeds { Calculator.start returned :started }
  claim before Calculator.start() { last Calculator.stop returned :stopped }

  // However its opening ends, all of it is kept to be searched.
  claim identical(@seen, all_pages())

  // All that's excused in it is the banner that the user listed.
  claim before listener.listen(_, banner, _, _, _, _, _) {
    identical(banner, old @description.banner)
  }

  @position = :stopped
  @seen.clear()
  @banner = @description.banner
  @cursor = Cursor {}
  @recorder.begin_phase(:start)
  @recorder.begin_reply()

  // It has had no answer, so its first line can't be the echo of the latest.
  @typed.push("")
  if Calculator.stop() is not :stopped {
    fail CannotRun { reason: "the last one couldn't be ended" }
  }

  @note("starting a fresh calculator")
  match Calculator.start() {
    :started => _ = @await_question()
    :failed(reason) => fail CannotRun { reason }
    :malformed => fail CannotRun { reason: "the system didn't answer" }
    :timed_out | :canceled => fail Interrupted {}
  }
}

pub fn Session.stop(edit self) {
  _ = as_cleanup(() => Calculator.stop())
  @position = :stopped
}

// Whether nothing that was heard while waiting for a question had a complaint in it.
pub spec fn heard_no_complaint(complaints: [Complaint]) -> Bool {
  every listener.listen returned heard { not has_complaint(heard.seen, complaints) }
}

spec fn all_pages() -> [Line] {
  listener.listen.calls.flat_map(call => if call.result is some(heard) { heard.seen } else { [] })
}

spec fn lines_heard() -> [Line] {
  listener.listen.calls.flat_map(call => if call.result is some(heard) { heard.lines } else { [] })
}

// Answers the current question, and returns what's printed up to the next one.
pub fn Session.answer(edit self, answer: Str) -> List<Line> {
  require @position is not :stopped

  // It types the answer once. Anything else is typed by `await_question`, under its own claim.
  claim before Session.press(_, pressed) { pressed == answer or Session.press called }
  claim before Session.await_question(_) { Session.press.calls.size == 1 }
  claim after Session.await_question(_) returned _ { Session.press never called }

  claim if succeeds { result == lines_heard() }

  // However the reply ends, all of it is kept to be searched.
  claim identical(@seen, all_pages())
  claim if not has_complaint(@seen, @description.complaints) {
    heard_no_complaint(@description.complaints)
  }

  // Once an answer has been typed, the banner excuses nothing.
  claim before listener.listen(_, banner, _, _, _, _, _) {
    banner.is_empty() or (identical(banner, old @banner) and not Calculator.send called)
  }

  claim if succeeds { @banner.is_empty() }

  @seen.clear()
  @recorder.begin_reply()
  @press(answer)
  @banner.clear()
  @await_question()
}

fn Session.press(edit self, answer: Str) {
  // Time may have passed, as while a case was saved. If the calculator has printed anything since
  // its question, the keys could answer some other one.
  claim before Calculator.send(sent) {
    sent == answer and last Calculator.receive returned :nothing
  }

  // What it has printed is heard out from its first byte, in case it's a complaint.
  claim not Calculator.receive returned :output(_) or listener.listen called
  claim before listener.listen(_, _, _, _, _, _, so_far) {
    last Calculator.receive returned :output(bytes) and bytes == so_far
  }

  match Calculator.receive(0s) {
    :nothing => {}
    :output(bytes) => {
      var allowance = Allowance.new(@patience)
      @record(
        listener.listen(
          @description.prompts,
          @banner,
          @typed,
          @patience,
          edit allowance,
          @cursor,
          bytes,
        )
      )
      fail @give_up("the calculator printed more after it had asked its question")
    }
    :ended(how) => fail @give_up("the calculator {how}")
    :malformed => fail @give_up("the calculator lost its terminal")
    :timed_out | :canceled => fail Interrupted {}
  }

  @transcript.add("> {keys.show(answer)}\n")
  @typed.push(answer)
  if Calculator.send(answer) is :sent { return }
  if tasks.is_canceled() { fail Interrupted {} }
  fail @give_up("the calculator stopped taking keys")
}

// Listens until there's a question that has no standing answer.
fn Session.await_question(edit self) -> List<Line> {
  // All that's typed on the way is the standing answer to the prompt that was just heard.
  claim before Session.press(session, answer) {
    last listener.listen returned heard
      and heard.ending is :prompt(name)
      and session.description.standing_answers.get(name) == answer
  }

  // The calculator only counts as being at a prompt if that's the last thing that was heard.
  claim if succeeds and @position is :prompt(name) {
    last listener.listen returned heard and heard.ending == :prompt(name)
  }

  claim if succeeds { result == lines_heard() }
  claim identical(@seen, old @seen + all_pages())
  claim if not has_complaint(@seen, @description.complaints) {
    heard_no_complaint(@description.complaints)
  }

  var allowance = Allowance.new(@patience), lines = List<Line>()
  loop {
    invariant identical(@seen, old @seen + all_pages()) and lines == lines_heard()
    invariant if not has_complaint(@seen, @description.complaints) {
      heard_no_complaint(@description.complaints)
    }

    heard =
      listener.listen(@description.prompts, @banner, @typed, @patience, edit allowance, @cursor)
    @record(heard)
    lines.extend(heard.lines)
    match heard.ending {
      :prompt(name) => {
        if @description.standing_answers.get(name) is some(answer) {
          @press(answer)
          continue
        }

        @position = :prompt(name)
      }
      :unfamiliar => @position = :unfamiliar(@last_words(heard.lines))
      :hung(showing) => fail @give_up(@describe_hang(showing, heard.lines))
      :runaway => fail @give_up("the calculator printed without end")
      :ended(how) => fail @give_up("the calculator {how}")
    }

    return lines
  }
}

const passed_over = "(passed over as a possible echo)"

fn Session.last_words(self, lines: [Line]) -> Text {
  if reply.doubtful_echo(lines, @typed) is some(line) { return "{line} {passed_over}" }
  last = lines.last_where(line => not line.may_be_echo) else return "(nothing was printed)"
  if last.is_garbled { "{last.text} (with an unknown escape sequence)" } else { last.text }
}

fn Session.describe_hang(self, showing: Text?, lines: [Line]) -> Text {
  timeout = @patience.timeout
  if showing is some(prompt) {
    return "the calculator showed the prompt {prompt}, but wasn't seen to wait for an answer"
      + " within {timeout} (if it always does that, see --silence)"
  }

  // If only silence was judged, it may have been waiting at its last line.
  hung = "the calculator hung (no question within {timeout})"
  if @patience.silence is not none and reply.doubtful_echo(lines, @typed) is some(line) {
    return "{hung} after {line} {passed_over}"
  }

  hung
}

fn Session.give_up(edit self, reason: Text) -> Lost {
  @stop()
  Lost { reason }
}

fn Session.record(edit self, heard: Heard) {
  claim identical(@description, old @description) and identical(@seen, old @seen + heard.seen)
  claim if not has_complaint(@seen, @description.complaints) {
    not has_complaint(old @seen, @description.complaints)
      and not has_complaint(heard.seen, @description.complaints)
  }

  proof complaint.survives_joining(@seen, heard.seen, @description.complaints)
  @seen.extend(heard.seen)
  @cursor = heard.cursor
  @recorder.add_page(Page { keys: @typed.last() else "", lines: heard.unmarked })
  for at, line in heard.printed {
    if line.is_empty() and at == heard.printed.size - 1 { continue }
    @transcript.add(if line.is_empty() { "|\n" } else { "| {line}\n" })
  }
}

// Adds a remark of this program's to the transcript.
pub fn Session.note(edit self, remark: Str) {
  @transcript.add("# {printf.replace_control_chars(remark)}\n")
}

// Ends a case, and returns its transcript.
pub fn Session.take_transcript(edit self) -> Text {
  claim result == old @transcript and @transcript.is_empty()

  @typed.clear()
  replace(edit @transcript, "")
}
