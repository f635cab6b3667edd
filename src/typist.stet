// Sends one answer's keys, all at once or one at a time, as the calculator takes them.
import tasks
import ./calculator { Calculator }
import ./echo { Question }
import ./keys
import ./listener { Heard, Interrupted, Listener, Loss }
import ./printout

// Why some keys are typed.
pub type Purpose = answer | standing_answer | escape

// Why the rest of an answer wasn't typed.
pub type Stop = other_question(Text) | refused | lost(Heard, Loss)

pub data Typed {
  // How many of the answer's bytes were sent.
  size: Size,
  // The start of their reply, which came while they were being typed.
  echoed: List<u8> = [],
  stop: Stop? = none,
}

pub spec fn keys_sent() -> [u8] { Calculator.send.calls.flat_map(call => call.args.keys.bytes) }

// All that has been printed for the keys so far.
pub spec fn echo_so_far() -> [u8] {
  if Listener.await_key.calls.last()?.result is some(:taken(echoed)) { echoed } else { [] }
}

spec fn has_only_echoed() -> Bool {
  not Calculator.send called
    or (last Listener.await_key returned :taken(output)
      and last other_question(judged, _, _, _) returned none
      and judged == output)
}

pub fn enter(answer: Str, purpose: Purpose, asked: Question, listener: Listener) -> Typed {
  // It types the answer in order, and no key is left out unnoticed.
  claim before Calculator.send(sent) { answer.bytes.starts_with(keys_sent() + sent.bytes) }
  claim if succeeds {
    result.size <= answer.size
      and keys_sent() == answer.bytes[..result.size]
      and (result.size == answer.size or result.stop is not none)
  }

  // A calculator that takes keys one at a time gets them so.
  claim before Calculator.send(sent) {
    if purpose is :escape or last Calculator.input_mode returned :lines {
      sent == answer
    } else {
      last keys.first_size returned size and sent.size == size
    }
  }

  // Each key is only typed if all that has been printed for the others is their echo.
  claim before Calculator.send(_) { has_only_echoed() }

  // None of that output is dropped.
  claim before Listener.await_key(_, so_far) { so_far == echo_so_far() }
  claim if succeeds and result.stop is not some(:lost(_, _)) { result.echoed == echo_so_far() }

  // Any question may get an escape key, so there's no need to look for another in the middle of
  // one.
  if purpose is :escape or Calculator.input_mode() is :lines {
    Typed { size: answer.size, stop: if send(answer) { none } else { :refused } }
  } else {
    key_by_key(answer, asked, listener)
  }
}

fn key_by_key(answer: Str, asked: Question, listener: Listener) -> Typed {
  var size: Size = 0, echoed = List<u8>()
  loop {
    invariant size <= answer.size and keys_sent() == answer.bytes[..size]
    invariant has_only_echoed() and echoed == echo_so_far()

    start = size
    size += keys.first_size(answer[start..])
    if not send(answer[start..size]) { return Typed { size, echoed, stop: :refused } }
    if size == answer.size { return Typed { size, echoed } }

    match listener.await_key(echoed) {
      :taken(output) => echoed = output
      :lost(heard, loss) => return Typed { size, stop: :lost(heard, loss) }
    }

    if other_question(echoed, answer[..size], asked, listener) is some(question) {
      return Typed { size, echoed, stop: :other_question(question) }
    }
  }
}

// Returns whether the calculator took the keys.
fn send(pressed: Str) -> Bool {
  if Calculator.send(pressed) is :sent { return true }
  if tasks.is_canceled() { fail Interrupted {} }
  false
}

fn other_question(output: [u8], typed: Str, asked: Question, listener: Listener) -> Text? {
  echo.other_question(printout.read(output, listener.cursor), asked, typed)
}
