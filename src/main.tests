// These tests run the real main on a simulated machine.
import server/scenarios { becomes_true, run_command, start_command }

fn with_game(scene: fn()) { scenarios.run(main, autostart: false, scene) }

test "each line is answered before the next is typed" with scenarios {
  with_game(() => {
    process = start_command("", has_terminal: true)
    expect becomes_true(1s, () => process.terminal_output().contains("Puzzle 1 of 10"))
    process.type_text("hint\n")
    expect becomes_true(1s, () => process.terminal_output().contains("Put Clover on B."))
    process.type_text("quit\n")
    expect process.wait_for_exit(1s) == 0
  })
}

test "the game ends at quit, or with its input" with scenarios {
  with_game(() => {
    quit = run_command("", input: "quit\nhelp\n")
    expect quit.exit_code == 0 and quit.stdout.ends_with("You solved 0 of 10.\n\n")
    ended = run_command("", input: "c b p a m c\r\nride")
    expect ended.exit_code == 0 and ended.stdout.contains("The horses are free!")
  })
}

test "the command line chooses the first puzzle" with scenarios {
  with_game(() => {
    expect run_command("10").stdout.contains("Puzzle 10 of 10")
    refused = run_command(each("0", "11", "pip"))
    expect refused.exit_code == 2 and refused.stdout == "" and refused.stderr.contains("PUZZLE")
  })
}
