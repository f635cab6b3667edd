// The pretend calculator behind the Calculator port, in simulated time.
import tasks
import ./calculator { Calculator }
import ./stabcalc { Action, Percent, Stabcalc }

// One line that was typed, and the last line that was on the screen then.
pub data Exchange { question: Text, answer: Text }

// How a calculator that takes keys one at a time shows its field after each.
pub type Showing = nothing | key | star | backspaced | redrawn | padded

// It moves on by itself once it's full.
pub data Field { width: Int, showing: Showing }

pub type FakeCalculator {
  pub temper: Percent = 0,
  pub seed: Int = 0,
  // These replace what it does at its next starts or answers. An empty one replaces nothing.
  pub next_replies: List<List<Action>> = [],
  pub is_missing: Bool = false,
  pub has_echo: Bool = true,
  // With this, it takes keys one at a time.
  pub field: Field? = none,
  pub exchanges: List<Exchange> = [],
  pub starts: Int = 0,
  pub running: Stabcalc? = none,
  pub pending: List<Action> = [],
  // `next_replies` are held back until these are the latest answers.
  cue: List<Text> = [],
  pause_end: MonotonicTime? = none,
  screen: Text = "",
  question: Text = "",
  entry: Text = "",
}

pub fn FakeCalculator.new(temper: Percent = 0, seed: u16 = 0) -> FakeCalculator {
  FakeCalculator { temper, seed: Int(seed) * 1000 }
}

pub fn FakeCalculator.scripted(next_replies: List<List<Action>>) -> FakeCalculator {
  FakeCalculator { next_replies }
}

// It behaves as usual until it has had these answers in a row, which are given without their Enter.
// The first of `replies` is then to the last of them.
pub fn FakeCalculator.reply_to(edit self, answers: [Text], replies: List<List<Action>>) {
  @cue = answers
  @next_replies = replies
}

fn FakeCalculator.play(edit self, usual: List<Action>) {
  is_scripted = @cue.is_empty() and not @next_replies.is_empty()
  scripted: List<Action> = if is_scripted { @next_replies.remove(0) } else { [] }
  @pending.extend(if scripted.is_empty() { usual } else { scripted })
}

fn FakeCalculator.echo(edit self, text: Text) { @pending.push(:print(text)) }

fn FakeCalculator.submit(edit self, answer: Str) {
  @exchanges.push(Exchange { question: @question, answer })
  latest = @exchanges.last_items(@cue.size).map(each => copy each.answer.trim_suffix("\r"))
  if latest == @cue { @cue.clear() }
  @screen.clear()
  edit running = @running else panic("keys were sent to no calculator")
  @play(running.answer(answer.trim_suffix("\r")))
}

fn FakeCalculator.take_key(edit self, key: Char, field: Field) {
  @entry.push_char(key)
  shown = @entry.replace("\u{1b}", "")
  label = if @question.ends_with("?") { "{@question} " } else { "" }
  if key is not '\r' | '\u{1b}' {
    match field.showing {
      :nothing => {}
      :key => @echo("{key}")
      :star => @echo("*")
      :backspaced => @echo("{"\u{8}".repeat(shown.size - 1)}{shown}")
      :redrawn => @echo("\r\u{1b}[K{label}{shown}")
      :padded => @echo("\r{label}[{shown.pad_start(field.width, '_')}]\u{8}")
    }
  }

  if key == '\r' or @entry.size == field.width {
    @echo("\r\n")
    @submit(replace(edit @entry, ""))
    @question = "(not yet shown)"
  }
}

pub FakeCalculator is Calculator {
  fn start(edit self) -> Calculator.start {
    if @is_missing { return :failed("no such file or folder") }
    expect @running is none  // Two never run at once.
    @starts += 1
    var fresh = Stabcalc.new(@seed + @starts, @temper)
    @play(fresh.greet())
    @running = fresh
    :started
  }

  fn stop(edit self) -> Calculator.stop {
    @running = none
    @pending.clear()
    @pause_end = none
    @screen.clear()
    @entry.clear()
    :stopped
  }

  fn send(edit self, keys: Str) -> Calculator.send {
    expect @pending.is_empty()  // Nothing is typed until it has finished printing, and is reading.
    if @entry.is_empty() { @question = @screen.trim().lines().last() else "" }
    field = @field else {
      if @has_echo {
        @echo("{keys.trim_suffix("\r").replace("\u{1b}", "^[")}\r\n")
      }

      @submit(keys)
      return :sent
    }

    for key in keys.chars { @take_key(key, field) }
    :sent
  }

  fn input_mode(self) -> Calculator.input_mode {
    if @field is none { :lines } else { :keys }
  }

  fn receive(edit self, wait: Duration) -> Calculator.receive {
    if not @pending.is_empty() {
      match @pending.remove(0) {
        :print(text) => {
          _ = tasks.sleep(1ms)
          @screen.add(text)
          return :output(text.bytes)
        }
        :exit(code) => return :ended("exited with code {code}")
        :hang => @pending.insert(0, :hang)
        :pause(time) => {
          end = @pause_end.take() else Clock.monotonic() + time
          if Clock.monotonic() + wait < end {
            @pause_end = end
            @pending.insert(0, :pause(time))
          }
        }
      }
    }

    _ = tasks.sleep(wait)
    :nothing
  }

  fn activity(self) -> Calculator.activity {
    if @pending.is_empty() { :reading } else { :busy }
  }
}
