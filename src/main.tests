// These run the real main on a simulated machine.
import server/scenarios { CommandResult, becomes_true, run_command, start_command }

fn on_machine(scene: fn()) { scenarios.run(main, autostart: false, scene) }

test "a pipe gets a plain comic strip of the thefts" with scenarios {
  on_machine(() => {
    run = run_command("--seed 1", input: "lc\n")
    expect run.exit_code == 0 and run.stderr == ""
    expect run.stdout.contains("COLD DRINKS is left saying OLD DRINKS.")
    expect run.stdout.contains("PLANTS FOR SALE is left saying PANTS FOR SALE.")
    expect run.stdout.contains(" L   C")
    expect not run.stdout.contains("\u{1b}")
    expect run_command("--seed 1 --color lc").stdout.contains("\u{1b}[0;38;5;")
  })
}

test "a seed repeats a show, whether the phrase is typed or an argument" with scenarios {
  on_machine(() => {
    expect run_command("--seed 5 hi jo") == run_command("--seed 5", input: "Hi  Jo")
    expect run_command("--seed 5 hi jo") != run_command("--seed 6 hi jo")
  })
}

test "each line gets a show, and a refused one doesn't stop the rest" with scenarios {
  on_machine(() => {
    run = run_command("", input: "a\n\n{"b".repeat(61)}\nc\n")
    expect run.exit_code == 1
    expect run.stderr == "That's 61 characters, and the flood can only carry 60.\n"
    expect run.stdout.count("It left a note.") == 2
  })
}

test "no input, or a phrase that can't be spelled, plays nothing" with scenarios {
  on_machine(() => {
    expect run_command("") == CommandResult {}
    expect run_command("a@b") == CommandResult {
      exit_code: 1,
      stderr: "No sign in the canyon has \"@\". The flood can get A to Z, 0 to 9 and . , ! ? ' - &\n",
    }
  })
}

test "a terminal gets each frame over the last, at the pace that was asked for" with scenarios {
  on_machine(() => {
    started = Clock.monotonic()
    process = start_command("--seed 1 --speed 200 l", has_terminal: true)
    expect process.wait_for_exit(1m) == 0

    frames = story.tell("L", 1).scenes.size
    expect process.terminal_output().count("\u{1b}[23A") == frames - 1
    expect 25ms * frames <= Clock.monotonic() - started < 30ms * frames
  })
}

test "at a terminal it asks, and asks again after a refusal and after a show" with scenarios {
  on_machine(() => {
    process = start_command("--strip", has_terminal: true)
    process.type_text("é\nq\n")
    expect becomes_true(1s, () => process.terminal_output().count("What should the flood") == 3)

    shown = process.terminal_output()
    expect shown.count("No sign in the canyon") == 1 and shown.count("It left a note.") == 1
    expect not shown.contains("\u{1b}[23A")
  })
}
