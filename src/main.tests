// These run the real main on a simulated machine.
import server/scenarios { CommandResult, run_command }

fn on_machine(scene: fn()) { scenarios.run(main, autostart: false, scene) }

test "a pipe gets a plain comic strip of the thefts" with scenarios {
  on_machine(() => {
    run = run_command("--seed 1", input: "lc\n")
    expect run.exit_code == 0 and run.stderr == ""
    expect run.stdout.contains("COLD DRINKS is left saying OLD DRINKS.")
    expect run.stdout.contains("PLANTS FOR SALE is left saying PANTS FOR SALE.")
    expect run.stdout.contains(" L   C")
    expect not run.stdout.contains("\u{1b}")
    expect run_command("--seed 1 --color lc").stdout.contains("\u{1b}[0;38;5;")
  })
}

test "a seed repeats a show, whether the phrase is typed or an argument" with scenarios {
  on_machine(() => {
    expect run_command("--seed 5 hi jo") == run_command("--seed 5", input: "Hi  Jo")
    expect run_command("--seed 5 hi jo") != run_command("--seed 6 hi jo")
  })
}

test "each line gets a show, and a refused one doesn't stop the rest" with scenarios {
  on_machine(() => {
    run = run_command("", input: "a\n\n{"b".repeat(61)}\nc\n")
    expect run.exit_code == 1
    expect run.stderr == "That's 61 characters, and the flood can only carry 60.\n"
    expect run.stdout.count("It left a note.") == 2
  })
}

test "no input, or a phrase that can't be spelled, plays nothing" with scenarios {
  on_machine(() => {
    expect run_command("") == CommandResult {}
    expect run_command("a@b") == CommandResult {
      exit_code: 1,
      stderr: "No sign in the canyon has \"@\". The flood can get A to Z, 0 to 9 and . , ! ? ' - &\n",
    }
  })
}
