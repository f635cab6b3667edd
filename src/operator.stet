// Takes one case through the calculator, as a careful person would: clear it, type the case, and
// back out if anything is unexpected.
import ./calculator { Calculator }
import ./cases { Case }
import ./description { Step }
import ./session { Lost, Session }
import ./steps { Finding, Surprise }

pub type Outcome = finished(results: List<Finding>) | set_aside(reason: Text)
pub type Attempts = Int where it >= 1

// Several fresh calculators in a row didn't get to an empty home menu. That's no fault of the
// case's, and every other case would fare the same.
pub data NeverReady { reason: Text }

const max_fresh_starts = 5

// A hang or a crash may not happen again, so the case gets `attempts` tries. A surprise would.
pub fn run_case(edit talk: Session, case: Case, attempts: Attempts) -> Outcome {
  claim never uses Calculator.send except [attempt]

  // The steps that are typed are this case's own, and the outcome is that of its last try.
  claim before enter_case(_, entered) { case.plan is :steps(own) and identical(entered, own) }
  claim if succeeds and result is :finished(results) { last enter_case returned results }
  claim if succeeds {
    every enter_case returned results { result == :finished(results) }
  }

  // It's only set aside untried if its row can't be typed.
  claim if succeeds { (attempt called) == (case.plan is :steps(_)) }
  claim attempt.calls.size <= attempts

  // Its name is noted before any try, and its transcript is left for the caller to take.
  claim before attempt(_, _) { Session.note(_, "case {case.name}") returned _ }
  claim Session.take_transcript never called

  // A case only finishes if none of its tries met a surprise, such as a complaint.
  claim if succeeds and result is :finished(_) { enter_case never failed Surprise(_) }

  talk.note("case {case.name}")
  talk.recorder.begin_case()
  planned = match case.plan {
    :steps(planned) => planned
    :untypable(reason) => return set_aside(edit talk, "nothing was typed: {reason}")
  }

  var tried = 0
  loop {
    invariant attempt.calls.size == tried and tried < attempts

    tried += 1
    return attempt(edit talk, planned) catch Lost(lost) {
      if tried >= attempts { return set_aside(edit talk, lost.reason) }
      talk.note("{lost.reason}, so the case is tried again")
      continue
    }
  }
}

fn set_aside(edit talk: Session, reason: Text) -> Outcome {
  talk.note("set aside: {reason}")
  :set_aside(reason)
}

fn attempt(edit talk: Session, planned: [Step]) -> Outcome {
  // The case is typed once, into a calculator that has been made clear since anything else was.
  claim before enter_case(_, _) {
    make_clear returned _ and not enter_case called and not back_out called
  }

  claim never uses Calculator.send except [make_clear, enter_case, back_out]

  // The results are those of this case's own steps, all of which went as described.
  claim if succeeds and result is :finished(results) { enter_case returned results }

  make_clear(edit talk)
  talk.recorder.begin_phase(:case)
  results = enter_case(edit talk, planned) catch Surprise(surprise) {
    outcome = set_aside(edit talk, surprise.reason)
    back_out(edit talk) catch Lost(lost) { talk.note(lost.reason) }
    return outcome
  }

  :finished(results)
}

fn enter_case(edit talk: Session, planned: [Step]) -> List<Finding> {
  claim before steps.follow(_, followed, _) {
    identical(followed, planned) and not steps.follow called
  }

  claim never uses Calculator.send except [steps.follow]
  claim if succeeds {
    last steps.follow(_, followed) returned values
      and identical(followed, planned)
      and values == result
  }

  claim if succeeds or fails Lost(_) {
    session.heard_no_complaint((old talk).description.complaints)
  }

  claim if fails Lost(_) { steps.follow never failed Surprise(_) }

  steps.follow(edit talk, planned)
}

fn make_clear(edit talk: Session) {
  // The last steps that it follows are the clearing steps, and they all go as described.
  claim if succeeds {
    last steps.follow(_, followed, true) returned _
      and identical(followed, old talk.description.clear)
  }

  // No step is followed on a calculator that opened with a complaint.
  claim before steps.follow(_, _, _) {
    not Session.restart called
      or (last Session.restart(opened) returned _ and steps.is_content(opened))
  }

  // No fresh calculator takes the place of the one that they were typed into.
  claim if succeeds {
    after Session.restart(_) returned _ { steps.follow called }
  }

  claim never uses Calculator.send except [steps.follow, Session.restart]
  claim before steps.follow(_, followed, _) {
    identical(followed, old talk.description.start)
      or identical(followed, old talk.description.clear)
  }

  // If there are no such steps, the calculator is a fresh one.
  claim if succeeds and (old talk.description.clear).is_empty() { Session.restart returned _ }

  if not talk.description.clear.is_empty() and is_at_home(talk) and clear(edit talk) { return }

  var starts = 0
  loop {
    starts += 1
    return start_fresh(edit talk) catch e {
      reason = match e {
        Surprise(surprise) => surprise.reason
        Lost(lost) => lost.reason
        else => fail e
      }

      talk.note(reason)
      if starts == max_fresh_starts { fail NeverReady { reason } }
      continue
    }
  }
}

fn is_at_home(talk: Session) -> Bool { talk.position == :prompt(talk.description.home) }

// Returns whether the calculator confirmed that it's clear.
fn clear(edit talk: Session) -> Bool {
  talk.recorder.begin_phase(:clear)
  _ = steps.follow(edit talk, talk.description.clear, is_clearing: true) catch e {
    reason = match e {
      Surprise(surprise) => surprise.reason
      Lost(lost) => lost.reason
      else => fail e
    }

    talk.note("can't tell that the calculator is clear: {reason}")
    return false
  }

  true
}

// A fresh calculator is cleared too, in case it has reloaded what the last one saved.
fn start_fresh(edit talk: Session) {
  talk.restart() catch Lost(lost) {
    steps.expect_no_complaint(talk)
    fail lost
  }

  steps.expect_no_complaint(talk)
  steps.expect_keys_taken(talk)
  _ = steps.follow(edit talk, talk.description.start)
  talk.recorder.begin_phase(:clear)
  _ = steps.follow(edit talk, talk.description.clear, is_clearing: true)
}

// Tries to reach the home menu. Each escape key is tried once, in order, and each menu is left
// once.
fn back_out(edit talk: Session) {
  // All that it types is an escape key, or the way out of the menu that it's at.
  claim before Session.answer(asking, typed, purpose) {
    asking.description.escape_keys.has(typed)
      or (asking.position is :prompt(name)
        and asking.description.menus.get(name) == typed
        and purpose is :answer)
  }

  if talk.position is :stopped { return }
  var keys_tried = 0, menus_left = Set<Text>()
  while not is_at_home(talk) {
    if talk.position is :prompt(name) and talk.description.menus.get(name) is some(way_out) {
      if not menus_left.add(name) { break }
      _ = talk.answer(way_out)
    } else {
      key = talk.description.escape_keys.get(keys_tried) else break
      keys_tried += 1
      _ = talk.answer(key, :escape)
    }
  }

  if not is_at_home(talk) {
    talk.note("backing out didn't reach the home menu")
    talk.stop()
  }
}
