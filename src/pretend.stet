// Runs the pretend calculator on this program's own terminal.
import io
import tasks
import ./stabcalc { Percent, Stabcalc }

pub fn run(seed: Int, temper: Percent) -> u8 {
  var calculator = Stabcalc.new(seed, temper), input = io.stdin()
  var actions = calculator.greet()
  loop {
    for action in actions {
      match action {
        :print(text) => io.write_stdout(text)
        :pause(time) => _ = tasks.sleep(time)
        :hang => _ = tasks.sleep(forever)
        :exit(code) => return code
      }
    }

    line = input.read_line() else return 0
    actions = calculator.answer(line.utf8_lossy())
  }
}
