// The pretend calculator behind the Calculator port, in simulated time.
import tasks
import ./calculator { Calculator }
import ./stabcalc { Action, Percent, Stabcalc }

// One line that was typed, and the last line that was on the screen then.
pub data Exchange { question: Text, answer: Text }

pub type FakeCalculator {
  pub temper: Percent = 0,
  pub seed: Int = 0,
  // These replace what it does at its next starts or answers. An empty one replaces nothing.
  pub next_replies: List<List<Action>> = [],
  pub is_missing: Bool = false,
  pub has_echo: Bool = true,
  pub exchanges: List<Exchange> = [],
  pub starts: Int = 0,
  pub running: Stabcalc? = none,
  pub pending: List<Action> = [],
  pause_end: MonotonicTime? = none,
  screen: Text = "",
}

pub fn FakeCalculator.new(temper: Percent = 0, seed: u16 = 0) -> FakeCalculator {
  FakeCalculator { temper, seed: Int(seed) * 1000 }
}

pub fn FakeCalculator.scripted(next_replies: List<List<Action>>) -> FakeCalculator {
  FakeCalculator { next_replies }
}

fn FakeCalculator.play(edit self, usual: List<Action>) {
  scripted: List<Action> = if @next_replies.is_empty() { [] } else { @next_replies.remove(0) }
  @pending.extend(if scripted.is_empty() { usual } else { scripted })
}

pub FakeCalculator is Calculator {
  fn start(edit self) -> Calculator.start {
    if @is_missing { return :failed("no such file or folder") }
    expect @running is none  // Two never run at once.
    @starts += 1
    var fresh = Stabcalc.new(@seed + @starts, @temper)
    @play(fresh.greet())
    @running = fresh
    :started
  }

  fn stop(edit self) -> Calculator.stop {
    @running = none
    @pending.clear()
    @pause_end = none
    @screen.clear()
    :stopped
  }

  fn send(edit self, keys: Str) -> Calculator.send {
    expect @pending.is_empty()  // Nothing is typed until it has finished printing, and is reading.
    question = @screen.trim().lines().last() else ""
    @exchanges.push(Exchange { question, answer: keys })
    @screen.clear()
    line = keys.trim_suffix("\r")
    if @has_echo { @pending.push(:print("{line.replace("\u{1b}", "^[")}\r\n")) }
    edit running = @running else panic("keys were sent to no calculator")
    @play(running.answer(line))
    :sent
  }

  fn receive(edit self, wait: Duration) -> Calculator.receive {
    if not @pending.is_empty() {
      match @pending.remove(0) {
        :print(text) => {
          _ = tasks.sleep(1ms)
          @screen.add(text)
          return :output(text.bytes)
        }
        :exit(code) => return :ended("exited with code {code}")
        :hang => @pending.insert(0, :hang)
        :pause(time) => {
          end = @pause_end.take() else Clock.monotonic() + time
          if Clock.monotonic() + wait < end {
            @pause_end = end
            @pending.insert(0, :pause(time))
          }
        }
      }
    }

    _ = tasks.sleep(wait)
    :nothing
  }

  fn activity(self) -> Calculator.activity {
    if @pending.is_empty() { :reading } else { :busy }
  }
}
