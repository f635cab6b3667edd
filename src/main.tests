// These tests run the program on a simulated machine.
import server/scenarios { run_command }

test "the pretend calculator talks on standard input and output" with scenarios {
  scenarios.run(main, autostart: false, () => {
    session = run_command("pretend --temper 0", input: "\n4\n\n9\n")
    expect session.exit_code == 0 and session.stdout.contains("DISPLACEMENT   2000.0 T")
    expect run_command("pretend --temper 101").exit_code == 2
  })
}
