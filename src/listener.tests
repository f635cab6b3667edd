import ./fake_calculator { FakeCalculator }
import ./samples { demo }
import ./stabcalc { Action }

fn next_ending(silence: Duration? = none) -> Ending {
  _ = Calculator.start()
  patience = Patience { timeout: 30s, silence }
  var allowance = Allowance.new(patience)
  prompts = demo().prompts
  listener = Listener { patience, prompts, banner: [], typed: [], cursor: Cursor {} }
  listener.await_question(edit allowance, []).1
}

fn ending_of(actions: List<Action>, silence: Duration? = none) -> Ending {
  with Calculator = FakeCalculator.scripted([actions]) { next_ending(silence) }
}

test "a prompt may come in slow pieces" {
  expect ending_of([:print("WEI"), :pause(20s), :print("GHT (T)? ")]) == :prompt("weight")
}

test "a half-printed line isn't a prompt, however long it stalls" {
  stall = each(1ms, 10ms, 20ms, 600ms, 25s)
  expect ending_of([:print("WEIGHT (T)? "), :pause(stall), :print("IN LB? ")]) == :unfamiliar
}

test "the rest of a line may come just before the calculator is seen to read"
    with Calculator =
      FakeCalculator.scripted([[:print("WEIGHT (T)? "), :pause(1ms), :print("IN LB? ")]]) {
  Calculator.activity.answer_next(:reading)
  expect next_ending() == :unfamiliar
}

test "a calculator that's still reading for its last question gets a second look"
    with Calculator = FakeCalculator.scripted([[:pause(100ms), :print("WEIGHT (T)? ")]]) {
  Calculator.activity.answer_next(:reading)
  expect next_ending() == :prompt("weight")
}

test "a calculator that never reads has hung, even if it shows a prompt" {
  expect ending_of([:print("WEIGHT (T)? "), :hang]) == :lost(:hung("weight"))
}

test "one that keeps printing has hung too" {
  dots = List.filled(40, [Action.print("."), :pause(1s)]).flat_map(pair => copy pair[..])
  expect ending_of(dots) == :lost(:hung(none))
}

test "a flood is cut off" {
  padding = Action.print("\u{0}".repeat((1 << 20) - "WEIGHT (T)?".size))
  expect ending_of([padding, :print("WEIGHT (T)?")]) == :prompt("weight")
  expect ending_of([padding, :print("WEIGHT (T)? ")]) == :lost(:runaway)
}

test "a prompt that has been rubbed out isn't one" {
  rubbing = each<Text>("\u{8}".repeat(11), "\r{" ".repeat(11)}\r", "\r\u{1b}[K", "\u{1b}[2K")
  expect ending_of([:print("WEIGHT (T)?{rubbing}")]) == :unfamiliar
}

test "a prompt from a calculator that then exits isn't one" {
  expect ending_of([:print("WEIGHT (T)? "), :exit(1)]) == :lost(:ended("exited with code 1"))
}

test "with --silence, quiet takes the place of the system's word" {
  (actions, expected) = each<(List<Action>, Ending)>(
    ([:print("WEIGHT (T)? "), :hang], :prompt("weight")),
    ([:print("WEIGHT (T)? "), :pause(1s), :print("IN LB? "), :hang], :unfamiliar),
    ([:print("COMPUTING"), :pause(20s), :print("\nWEIGHT (T)? "), :hang], :prompt("weight")),
    ([:hang], :lost(:hung(none))),
  )
  expect ending_of(actions, 2s) == expected
}
