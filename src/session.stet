// A conversation with the calculator, and its transcript. Between calls, the calculator is either
// waiting at a question or stopped, so nothing is ever typed ahead.
import printf
import ./calculator { Calculator }
import ./complaint { has_complaint }
import ./description { Complaint, Description }
import ./echo { Question }
import ./evidence { Page, Recorder }
import ./keys
import ./listener { Allowance, Ending, Heard, Interrupted, Listener, Loss, Patience }
import ./pattern { Pattern }
import ./printout { Cursor }
import ./reply { Line, MarkedLine }
import ./typist { Purpose, Typed, echo_so_far, keys_sent }

pub type Position = stopped | prompt(name: Text) | unfamiliar(question: Text)

// The calculator hung or ended, and has been stopped.
pub data Lost { reason: Text }

// The command can't be run at all.
pub data CannotRun { reason: Text }

// The calculator asked a question before it had all of some keys, so the rest weren't typed.
pub data CutShort { keys: Text, question: Text }

pub type Session {
  pub readonly description: Description,
  pub readonly position: Position = :stopped,
  // Every page of the opening or the latest answer's reply, even if it ended in a hang or a crash.
  pub readonly seen: List<MarkedLine> = [],
  // The first question in those pages that came before all of some keys had been typed.
  pub readonly cut_short: CutShort? = none,
  pub readonly patience: Patience,
  // The description's, until a fresh calculator has had its first step's keys.
  banner: List<Pattern> = [],
  // The answers in this case so far, whose echoes may come back.
  typed: List<Text> = [],
  asked: Question = Question {},
  cursor: Cursor = Cursor {},
  pub readonly transcript: Text = "",
  pub recorder: Recorder = Recorder.new(),
}

pub fn Session.new(description: Description, patience: Patience) -> Session {
  Session { description, patience }
}

// Replaces the calculator with a fresh one, and waits for its first question.
pub fn Session.restart(edit self) {
  claim if succeeds { Calculator.start returned :started }
  claim before Calculator.start() { last Calculator.stop returned :stopped }

  // However its opening ends, all of it is kept to be searched.
  claim identical(@seen, all_pages())

  // All that's excused in it is the banner that the user listed.
  claim before Listener.await_question(listener, _, _) {
    identical(listener.banner, old @description.banner)
  }

  claim before Listener.await_key(listener, _) {
    identical(listener.banner, old @description.banner)
  }

  @position = :stopped
  @seen.clear()
  @cut_short = none
  @banner = @description.banner
  @cursor = Cursor {}
  @recorder.begin_phase(:start)
  @recorder.begin_reply()

  // It has had no answer, so its first line can't be the echo of the latest.
  @typed.push("")
  if Calculator.stop() is not :stopped {
    fail CannotRun { reason: "the last one couldn't be ended" }
  }

  @note("starting a fresh calculator")
  match Calculator.start() {
    :started => _ = @await_question([])
    :failed(reason) => fail CannotRun { reason }
    :malformed => fail CannotRun { reason: "the system didn't answer" }
    :timed_out | :canceled => fail Interrupted {}
  }
}

pub fn Session.stop(edit self) {
  _ = as_cleanup(() => Calculator.stop())
  @position = :stopped
}

// Whether nothing that was heard while waiting for a question or a key had a complaint in it.
pub spec fn heard_no_complaint(complaints: [Complaint]) -> Bool {
  every Listener.await_question returned page { not has_complaint(page.0.lines, complaints) }
    and every Listener.await_key returned after_key {
      after_key is not :lost(heard, _) or not has_complaint(heard.lines, complaints)
    }
}

// Nothing is heard after the calculator is lost in the middle of an answer, so that page is last.
spec fn all_pages() -> [MarkedLine] { question_pages() + page_at_lost_key() }

spec fn question_pages() -> [MarkedLine] {
  Listener.await_question.calls.flat_map(call => if call.result is some(page) {
    page.0.lines
  } else {
    []
  })
}

spec fn page_at_lost_key() -> [MarkedLine] {
  Listener.await_key.calls.flat_map(call => if call.result is some(:lost(heard, _)) {
    heard.lines
  } else {
    []
  })
}

spec fn lines_heard() -> [Line] {
  Listener.await_question.calls.flat_map(call => if call.result is some(page) {
    page.0.standing()
  } else {
    []
  })
}

// Answers the current question, and returns what's printed up to the next one.
pub fn Session.answer(edit self, answer: Str, purpose: Purpose = :answer) -> List<Line> {
  require @position is not :stopped
  proved require purpose is not :standing_answer

  // It types the answer once. Anything else is typed by `await_question`, under its own claim.
  claim before Session.press(_, pressed, why) {
    (pressed == answer and why == purpose) or Session.press called
  }

  claim before Session.await_question(_, so_far) {
    Session.press.calls.size == 1 and last Session.press returned echoed and echoed == so_far
  }

  claim after Session.await_question(_, _) returned _ { Session.press never called }

  claim if succeeds and @cut_short is none { keys_sent().starts_with(answer.bytes) }

  claim if succeeds { result == lines_heard() }

  // However the reply ends, all of it is kept to be searched.
  claim identical(@seen, all_pages())
  claim if not has_complaint(@seen, @description.complaints) {
    heard_no_complaint(@description.complaints)
  }

  // Once an answer has been typed, the banner excuses nothing.
  claim before Listener.await_question(listener, _, _) {
    listener.banner.is_empty()
      or (identical(listener.banner, old @banner) and not Calculator.send called)
  }

  claim before Listener.await_key(listener, _) { listener.banner.is_empty() }

  claim if succeeds { @banner.is_empty() }

  @seen.clear()
  @cut_short = none
  @recorder.begin_reply()
  echoed = @press(answer, purpose)
  @await_question(echoed)
}

// Every page that has been heard since the state `was` has been kept, to be searched.
spec fn has_kept_pages(session: Session, was: Session) -> Bool {
  identical(session.seen, was.seen + all_pages())
    and identical(session.description, was.description)
    and if not has_complaint(session.seen, session.description.complaints) {
      not has_complaint(was.seen, was.description.complaints)
        and heard_no_complaint(was.description.complaints)
    }
}

// Types some keys, and returns the start of their reply, which came while they were being typed.
fn Session.press(edit self, answer: Str, purpose: Purpose) -> List<u8> {
  // These keys are typed once, and only if nothing has come since the question.
  claim before typist.enter(entered, why, _, _) {
    entered == answer and why == purpose and not Calculator.send called
  }

  claim before Calculator.send(_) { last Calculator.receive returned :nothing }

  // No key is left out unnoticed, apart from a standing answer's Enter.
  claim if succeeds and @cut_short is none {
    old @cut_short is none
      and (keys_sent() == answer.bytes
        or (purpose is :standing_answer and keys_sent() + ['\r'] == answer.bytes))
  }

  // What's printed meanwhile is handed back, or else heard out from its first byte.
  claim if succeeds {
    result == echo_so_far() and all_pages().is_empty() and lines_heard().is_empty()
  }

  claim before Listener.await_question(_, _, so_far) {
    not Calculator.send called or so_far == echo_so_far()
  }

  claim has_kept_pages(self, old self)

  // The banner outlasts a standing answer, and no other keys.
  claim if succeeds { is_banner_for(purpose, @banner, old @banner) }
  claim before Listener.await_question(listener, _, _) {
    is_banner_for(purpose, listener.banner, old @banner)
  }

  claim before Listener.await_key(listener, _) {
    is_banner_for(purpose, listener.banner, old @banner)
  }

  @expect_no_late_output()
  if purpose is not :standing_answer { @banner.clear() }
  @typed.push(answer)
  typed = typist.enter(answer, purpose, @asked, @listener())
  @transcript.add("> {keys.show(answer[..typed.size])}\n")
  @handle_stop(typed, answer, purpose)
  typed.echoed
}

// Deals with whatever kept the rest of an answer from being typed.
fn Session.handle_stop(edit self, typed: Typed, answer: Str, purpose: Purpose) {
  stop = typed.stop else return
  match stop {
    :other_question(_) if purpose is :standing_answer and answer[typed.size..] == "\r" => {}
    :other_question(question) => @cut_short = @cut_short else CutShort { keys: answer, question }
    :refused => {
      reason = "the calculator stopped taking keys"
      fail if typed.echoed.is_empty() { @give_up(reason) } else { @hear_out(typed.echoed, reason) }
    }
    :lost(heard, loss) => {
      @record(heard)
      fail @give_up(@describe_loss(loss, heard))
    }
  }
}

spec fn is_banner_for(purpose: Purpose, banner: [Pattern], was: [Pattern]) -> Bool {
  if purpose is :standing_answer or not Calculator.send called {
    identical(banner, was)
  } else {
    banner.is_empty()
  }
}

// Time may have passed, as while a case was saved. If the calculator has printed anything since its
// question, the keys could answer some other one.
fn Session.expect_no_late_output(edit self) {
  // Any such output is heard out from its first byte.
  claim not Calculator.receive returned :output(_) or Listener.await_question called
  claim before Listener.await_question(_, _, so_far) {
    last Calculator.receive returned :output(bytes) and bytes == so_far
  }

  match Calculator.receive(0s) {
    :nothing => {}
    :output(bytes) =>
      fail @hear_out(bytes, "the calculator printed more after it had asked its question")
    :ended(how) => fail @give_up("the calculator {how}")
    :malformed => fail @give_up("the calculator lost its terminal")
    :timed_out | :canceled => fail Interrupted {}
  }
}

fn Session.listener(self) -> Listener {
  Listener {
    patience: @patience,
    prompts: @description.prompts,
    banner: @banner,
    typed: @typed,
    cursor: @cursor,
  }
}

// Gives up, once the reply has been heard to its end, in case it's a complaint.
fn Session.hear_out(edit self, so_far: [u8], reason: Text) -> Lost {
  var allowance = Allowance.new(@patience)
  (heard, _) = @listener().await_question(edit allowance, so_far)
  @record(heard)
  @give_up(reason)
}

// Listens until there's a question that has no standing answer.
fn Session.await_question(edit self, echoed: [u8]) -> List<Line> {
  // All that's typed on the way is the standing answer to the prompt that was just heard.
  claim before Session.press(session, answer, purpose) {
    last Listener.await_question returned (_, :prompt(name))
      and session.description.standing_answers.get(name) == answer
      and purpose is :standing_answer
  }

  // Each page is read from the echo of its keys on.
  claim before Session.next_page(_, _, so_far) {
    if Session.press called {
      last Session.press returned output and output == so_far
    } else {
      so_far == echoed
    }
  }

  // The calculator only counts as being at a prompt if that's the last thing that was heard.
  claim if succeeds and @position is :prompt(name) {
    last Listener.await_question returned (_, ending) and ending == :prompt(name)
  }

  claim before Listener.await_question(listener, _, _) { identical(listener.banner, old @banner) }
  claim before Listener.await_key(listener, _) { identical(listener.banner, old @banner) }
  claim if succeeds { identical(@banner, old @banner) }
  claim if succeeds and @cut_short is none { old @cut_short is none }

  claim if succeeds { result == lines_heard() }
  claim identical(@seen, old @seen + all_pages())
  claim if not has_complaint(@seen, @description.complaints) {
    heard_no_complaint(@description.complaints)
  }

  var allowance = Allowance.new(@patience), lines = List<Line>(), so_far = copy echoed
  loop {
    invariant identical(@seen, old @seen + question_pages()) and page_at_lost_key().is_empty()
    invariant lines == lines_heard() and (old @cut_short is none or @cut_short is not none)
    invariant if not has_complaint(@seen, @description.complaints) {
      heard_no_complaint(@description.complaints)
    }

    (heard, ending) = @next_page(edit allowance, so_far)
    lines.extend(heard.standing())
    match ending {
      :prompt(name) => {
        if @description.standing_answers.get(name) is some(answer) {
          so_far = @press(answer, :standing_answer)
          continue
        }

        @position = :prompt(name)
      }
      :unfamiliar => @position = :unfamiliar(@last_words(heard.standing()))
      :lost(loss) => fail @give_up(@describe_loss(loss, heard))
    }

    return lines
  }
}

fn Session.next_page(edit self, edit allowance: Allowance, so_far: [u8]) -> (Heard, Ending) {
  (heard, ending) = @listener().await_question(edit allowance, so_far)
  @record(heard)
  (heard, ending)
}

fn Session.describe_loss(self, loss: Loss, heard: Heard) -> Text {
  match loss {
    :hung(showing) => @describe_hang(showing, heard.standing())
    :runaway => "the calculator printed without end"
    :ended(how) => "the calculator {how}"
  }
}

const passed_over = "(passed over as a possible echo)"

fn Session.last_words(self, lines: [Line]) -> Text {
  if reply.doubtful_echo(lines, @typed) is some(line) { return "{line} {passed_over}" }
  last = lines.last_where(line => not line.may_be_echo) else return "(nothing was printed)"
  if last.is_garbled { "{last.text} (with an unknown escape sequence)" } else { last.text }
}

fn Session.describe_hang(self, showing: Text?, lines: [Line]) -> Text {
  timeout = @patience.timeout
  if showing is some(prompt) {
    return "the calculator showed the prompt {prompt}, but wasn't seen to wait for an answer"
      + " within {timeout} (if it always does that, see --silence)"
  }

  // If only silence was judged, it may have been waiting at its last line.
  hung = "the calculator hung (no question within {timeout})"
  if @patience.silence is not none and reply.doubtful_echo(lines, @typed) is some(line) {
    return "{hung} after {line} {passed_over}"
  }

  hung
}

fn Session.give_up(edit self, reason: Text) -> Lost {
  @stop()
  Lost { reason }
}

fn Session.record(edit self, heard: Heard) {
  claim identical(@description, old @description) and identical(@seen, old @seen + heard.lines)
  claim if not has_complaint(@seen, @description.complaints) {
    not has_complaint(old @seen, @description.complaints)
      and not has_complaint(heard.lines, @description.complaints)
  }

  proof complaint.survives_joining(@seen, heard.lines, @description.complaints)
  @seen.extend(heard.lines)
  @asked = Question { lines: heard.printed.lines, row: heard.printed.last_row }
  @cursor = heard.printed.cursor
  @recorder.add_page(Page { keys: @typed.last() else "", lines: heard.unmarked() })
  for at, line in heard.printed.lines {
    if line.is_empty() and at == heard.printed.lines.size - 1 { continue }
    @transcript.add(if line.is_empty() { "|\n" } else { "| {line}\n" })
  }
}

// Adds a remark of this program's to the transcript.
pub fn Session.note(edit self, remark: Str) {
  @transcript.add("# {printf.replace_control_chars(remark)}\n")
}

// Ends a case, and returns its transcript.
pub fn Session.take_transcript(edit self) -> Text {
  claim result == old @transcript and @transcript.is_empty()

  @typed.clear()
  replace(edit @transcript, "")
}
