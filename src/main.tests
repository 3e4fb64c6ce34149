// These tests run the real main on a simulated machine.
import server/scenarios { CommandResult, read_file, run_command }

fn with_tool(scene: fn()) { scenarios.run(main, autostart: false, scene) }

test "generate writes the same listing to a file and to standard output" with scenarios {
  with_tool(() => {
    expect run_command("generate made --links 300 --seed 5") == CommandResult {}
    printed = run_command("generate - --links 300 --seed 5").stdout
    expect read_file("made") == printed
    expect printed.count(" ") == 300
  })
}

test "a wrong command line exits with 2" with scenarios {
  with_tool(() => {
    expect run_command(each("", "generate", "generate - --links -1")).exit_code == 2
  })
}
