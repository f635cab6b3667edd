// The command line.
import cli
import io
import ./pretend
import ./stabcalc { Percent }

// Types loading cases into an old stability calculator.
type Command =
  | pretend(Pretend)  // be a temperamental calculator with made-up figures, to practice on

data Pretend {
  temper: Percent = 5,  // how often each kind of trouble strikes, in percent
  seed: Int?,           // make the same trouble on every run
}

Command is cli.Cli
Pretend is cli.Cli

fn main() -> u8 {
  command = cli.read<Command>("loadrun") catch e { return cli.report(e) }
  match command {
    :pretend(options) => {
      seed = options.seed else Random.below(1 << 32)
      pretend.run(seed, options.temper) catch e { io.report(1, "loadrun: {e}") }
    }
  }
}
