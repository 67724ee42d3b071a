// These run the real main on a simulated machine, to see how it takes phrases and prints shows.
// refusals.tests, time_limits.tests, lingering.tests and overruns.tests share their helpers.
import server/scenarios { CommandResult, becomes_true, run_command, start_command, wait }

pub const rewind = "\u{1b}[23A"
const color_code = "\u{1b}[0;38;5;"

pub const one_too_many = "That's 61 characters, and the flood can only carry 60.\n"

pub fn unstocked(char: Str) -> Text {
  "No sign in the canyon has \"{char}\". The flood can get A to Z, 0 to 9 and . , ! ? ' - &\n"
}

pub fn too_little_time(least: Int) -> CommandResult {
  CommandResult {
    exit_code: 1,
    stderr: "The flood needs at least {least} seconds for that phrase.\n",
  }
}

pub fn on_machine(scene: fn()) { scenarios.run(main, autostart: false, scene) }

// Plays a show on a terminal, and returns whether it had color and whether it was animated.
fn style_on_terminal(settings: Str, options: Str) -> (Bool, Bool) {
  run = run_command("{settings} --seed 1 {options} l", has_terminal: true)
  expect run.exit_code == 0 and run.stdout.contains("It left a note.")
  (run.stdout.contains(color_code), run.stdout.contains(rewind))
}

// Taking phrases

test "a seed repeats a show, whether the phrase is typed or an argument" with scenarios {
  on_machine(() => {
    expect run_command("--seed 5 hi jo") == run_command("--seed 5", input: "Hi  Jo")
    expect run_command("--seed 5 hi jo") != run_command("--seed 6 hi jo")
  })
}

test "a line may be padded, and may end with CR LF or with nothing" with scenarios {
  on_machine(() => {
    expect run_command("--how-long --seed 1", input: "a\r\n\t \r\n  A  ")
      == CommandResult { stdout: "32 seconds with --seed 1\n".repeat(2) }
  })
}

test "a word processor's apostrophes are taken, and count as one character each" with scenarios {
  on_machine(() => {
    longest = "it’s mum’s and dad’s and nan’s and rex’s party at 5 o’clock!"
    expect run_command("--how-long --seed 1 it’s a party")
      == CommandResult { stdout: "127 seconds with --seed 1\n" }

    expect run_command("--how-long --seed 1", input: "‘tis\n{longest}\n")
      == CommandResult { stdout: "68 seconds with --seed 1\n519 seconds with --seed 1\n" }

    expect run_command("--how-long --seed 1 {longest}!")
      == CommandResult { exit_code: 1, stderr: one_too_many }

    expect run_command("--linger 3600 --seed 1 ’") == run_command("--seed 1", input: "'")
  })
}

test "at a terminal it asks, and asks again after a refusal and after a show" with scenarios {
  on_machine(() => {
    process = start_command("--strip", has_terminal: true)
    process.type_text("é\nq\n")
    expect becomes_true(1s, () => process.terminal_output().count("What should the flood") == 3)

    shown = process.terminal_output()
    expect shown.count("No sign in the canyon") == 1 and shown.count("It left a note.") == 1
    expect not shown.contains(rewind)
  })
}

test "a phrase that's waiting its turn doesn't snatch the note away" with scenarios {
  on_machine(() => {
    process = start_command("NO_COLOR=1 --seed 1", piped_input: "l\nc\n", has_terminal: true)
    expect becomes_true(1m, () => process.terminal_output().contains("It left a note."))

    wait(1s)
    expect not process.terminal_output().contains("Still to get: C")
    expect process.wait_for_exit(1m) == 0
    expect process.terminal_output().contains("Still to get: C")
  })
}

// Printing shows

test "a pipe gets a plain comic strip of the thefts" with scenarios {
  on_machine(() => {
    run = run_command("--seed 1", input: "lc\n")
    expect run.exit_code == 0 and run.stderr == ""
    expect run.stdout.contains("COLD DRINKS is left saying OLD DRINKS.")
    expect run.stdout.contains("PLANTS FOR SALE is left saying PANTS FOR SALE.")
    expect run.stdout.contains(" L   C")
    expect not run.stdout.contains("\u{1b}")
    expect run_command("--seed 1 --color lc").stdout.contains(color_code)
  })
}

test "a terminal gets each frame over the last, at the pace that was asked for" with scenarios {
  on_machine(() => {
    started = Clock.monotonic()
    process = start_command("--seed 1 --speed 200 l", has_terminal: true)
    expect process.wait_for_exit(1m) == 0

    frames = story.tell("L", 1).scenes.size
    expect process.terminal_output().count(rewind) == frames - 1
    expect 25ms * frames <= Clock.monotonic() - started < 30ms * frames
  })
}

test "NO_COLOR takes the color from a terminal's show, unless it's asked for" with scenarios {
  on_machine(() => {
    expect style_on_terminal("", "") == (true, true)
    expect style_on_terminal("NO_COLOR=1", "") == (false, true)
    expect style_on_terminal("NO_COLOR=1", "--color") == (true, true)
    expect style_on_terminal("", "--strip") == (true, false)
    expect style_on_terminal("NO_COLOR=1", "--strip") == (false, false)
    expect style_on_terminal("TERM=dumb", "") == (false, false)
  })
}

test "a window that shrinks gets the rest as a strip, and the next show if it grows"
    with scenarios {
  (columns, rows) = each((79, 24), (80, 23))
  on_machine(() => {
    process = start_command("--seed 1", has_terminal: true)
    process.type_text("l\n")
    expect becomes_true(1s, () => process.terminal_output().contains(rewind))

    process.resize(columns, rows)
    rewinds = process.terminal_output().count(rewind)
    expect becomes_true(1s, () => process.terminal_output().contains("It left a note."))
    expect process.terminal_output().count(rewind) == rewinds

    process.resize(80, 24)
    process.type_text("l\n")
    process.close_input()
    expect process.wait_for_exit(1m) == 0
    expect process.terminal_output().count(rewind) == rewinds + story.tell("L", 1).scenes.size - 1
  })
}
