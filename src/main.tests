// These run the real main on a simulated machine.
import codec
import sha256
import server/scenarios { CommandResult, becomes_true, run_command, start_command, wait }

pub const rewind = "\u{1b}[23A"
const color_code = "\u{1b}[0;38;5;"

pub const one_too_many = "That's 61 characters, and the flood can only carry 60.\n"

pub fn unstocked(char: Str) -> Text {
  "No sign in the canyon has \"{char}\". The flood can get A to Z, 0 to 9 and . , ! ? ' - &\n"
}

pub fn too_little_time(least: Int) -> CommandResult {
  CommandResult {
    exit_code: 1,
    stderr: "The flood needs at least {least} seconds for that phrase.\n",
  }
}

pub fn on_machine(scene: fn()) { scenarios.run(main, autostart: false, scene) }

test "a pipe gets a plain comic strip of the thefts" with scenarios {
  on_machine(() => {
    run = run_command("--seed 1", input: "lc\n")
    expect run.exit_code == 0 and run.stderr == ""
    expect run.stdout.contains("COLD DRINKS is left saying OLD DRINKS.")
    expect run.stdout.contains("PLANTS FOR SALE is left saying PANTS FOR SALE.")
    expect run.stdout.contains(" L   C")
    expect not run.stdout.contains("\u{1b}")
    expect run_command("--seed 1 --color lc").stdout.contains(color_code)
  })
}

test "a seed repeats a show, whether the phrase is typed or an argument" with scenarios {
  on_machine(() => {
    expect run_command("--seed 5 hi jo") == run_command("--seed 5", input: "Hi  Jo")
    expect run_command("--seed 5 hi jo") != run_command("--seed 6 hi jo")
  })
}

test "each line gets a show, and a refused one doesn't stop the rest" with scenarios {
  on_machine(() => {
    run = run_command("", input: "a\n\n{"b".repeat(61)}\nc\n")
    expect run.exit_code == 1
    expect run.stderr == one_too_many + "Refused: line 3\n"
    expect run.stdout.count("It left a note.") == 2
  })
}

test "no input, or a phrase that can't be spelled, plays nothing" with scenarios {
  on_machine(() => {
    expect run_command("") == CommandResult {}
    expect run_command("a@b") == CommandResult { exit_code: 1, stderr: unstocked("@") }
  })
}

test "a terminal gets each frame over the last, at the pace that was asked for" with scenarios {
  on_machine(() => {
    started = Clock.monotonic()
    process = start_command("--seed 1 --speed 200 l", has_terminal: true)
    expect process.wait_for_exit(1m) == 0

    frames = story.tell("L", 1).scenes.size
    expect process.terminal_output().count(rewind) == frames - 1
    expect 25ms * frames <= Clock.monotonic() - started < 30ms * frames
  })
}

test "at a terminal it asks, and asks again after a refusal and after a show" with scenarios {
  on_machine(() => {
    process = start_command("--strip", has_terminal: true)
    process.type_text("é\nq\n")
    expect becomes_true(1s, () => process.terminal_output().count("What should the flood") == 3)

    shown = process.terminal_output()
    expect shown.count("No sign in the canyon") == 1 and shown.count("It left a note.") == 1
    expect not shown.contains(rewind)
  })
}

test "a phrase that's waiting its turn doesn't snatch the note away" with scenarios {
  on_machine(() => {
    process = start_command("NO_COLOR=1 --seed 1", piped_input: "l\nc\n", has_terminal: true)
    expect becomes_true(1m, () => process.terminal_output().contains("It left a note."))

    wait(1s)
    expect not process.terminal_output().contains("Still to get: C")
    expect process.wait_for_exit(1m) == 0
    expect process.terminal_output().contains("Still to get: C")
  })
}

// Plays a show on a terminal, and returns whether it had color and whether it was animated.
fn style_on_terminal(settings: Str, options: Str) -> (Bool, Bool) {
  run = run_command("{settings} --seed 1 {options} l", has_terminal: true)
  expect run.exit_code == 0 and run.stdout.contains("It left a note.")
  (run.stdout.contains(color_code), run.stdout.contains(rewind))
}

test "NO_COLOR takes the color from a terminal's show, unless it's asked for" with scenarios {
  on_machine(() => {
    expect style_on_terminal("", "") == (true, true)
    expect style_on_terminal("NO_COLOR=1", "") == (false, true)
    expect style_on_terminal("NO_COLOR=1", "--color") == (true, true)
    expect style_on_terminal("", "--strip") == (true, false)
    expect style_on_terminal("NO_COLOR=1", "--strip") == (false, false)
    expect style_on_terminal("TERM=dumb", "") == (false, false)
  })
}

test "a bad option exits with 2, and plays nothing" with scenarios {
  on_machine(() => {
    bad_limits: List<Text> = ["--within 0", "--within -30", "--within 30.5", "--within 30s"]
    bad_waits: List<Text> = ["--linger 3601", "--linger 2.5", "--linger -1", "--linger 30s"]
    for option in ["--speed 0", "--speed fast", "--seed x", "--loud"] + bad_limits + bad_waits {
      run = run_command("{option} hi")
      expect run.exit_code == 2 and run.stdout == ""
      expect run.stderr.starts_with("flood: ") and run.stderr.contains(option.cut(' ').0)
    }
  })
}

test "a blank argument, or a line that isn't text, exits with 1" with scenarios {
  on_machine(() => {
    expect run_command("' '")
      == CommandResult { exit_code: 1, stderr: "There's nothing there to spell.\n" }
    expect run_command("", input: [0xff, '\n'])
      == CommandResult { exit_code: 1, stderr: "That isn't UTF-8 text.\nRefused: line 1\n" }
  })
}

test "a control character is refused by its number" with scenarios {
  on_machine(() => {
    run = run_command("", input: "a\u{1b}b\n")
    expect run.exit_code == 1 and run.stdout == ""
    expect run.stderr.starts_with("No sign in the canyon has U+001B. ")
  })
}

test "a line may be padded, and may end with CR LF or with nothing" with scenarios {
  on_machine(() => {
    expect run_command("--how-long --seed 1", input: "a\r\n\t \r\n  A  ")
      == CommandResult { stdout: "32 seconds with --seed 1\n".repeat(2) }
  })
}

test "a refusal at a terminal doesn't spoil the exit code" with scenarios {
  on_machine(() => {
    process = start_command("", has_terminal: true)
    process.type_text("é\n")
    process.close_input()
    expect process.wait_for_exit(1s) == 0
    expect process.terminal_output().contains("No sign in the canyon")
    expect not process.terminal_output().contains("Refused")
  })
}

test "a window that shrinks gets the rest as a strip, and the next show if it grows"
    with scenarios {
  (columns, rows) = each((79, 24), (80, 23))
  on_machine(() => {
    process = start_command("--seed 1", has_terminal: true)
    process.type_text("l\n")
    expect becomes_true(1s, () => process.terminal_output().contains(rewind))

    process.resize(columns, rows)
    rewinds = process.terminal_output().count(rewind)
    expect becomes_true(1s, () => process.terminal_output().contains("It left a note."))
    expect process.terminal_output().count(rewind) == rewinds

    process.resize(80, 24)
    process.type_text("l\n")
    process.close_input()
    expect process.wait_for_exit(1m) == 0
    expect process.terminal_output().count(rewind) == rewinds + story.tell("L", 1).scenes.size - 1
  })
}

test "--how-long gives the animation's length, rounded up, and plays nothing" with scenarios {
  (options, answer) = each(
    ("", "129 seconds"),
    ("--strip --speed 200", "65 seconds"),
    ("--speed 1", "12825 seconds"),
    ("--speed 9223372036854775807", "1 second"),
  )

  on_machine(() => {
    expect run_command("--how-long {options} --seed 3 hello world")
      == CommandResult { stdout: "{answer} with --seed 3\n" }
  })
}

test "--how-long names the seed that it picked, and that show takes that long" with scenarios {
  on_machine(() => {
    answer = run_command("--how-long hi").stdout
    [seconds, "seconds", "with", "--seed", seed] = answer.words().list() else panic("{answer}")
    promised = 1s * (seconds.to_int() else panic("{answer}"))
    expect run_command("--how-long hi").stdout != answer

    started = Clock.monotonic()
    expect start_command("--seed {seed} hi", has_terminal: true).wait_for_exit(2m) == 0
    expect promised - 1s < Clock.monotonic() - started < promised + 100ms
  })
}

test "--how-long refuses and skips the lines that a show would" with scenarios {
  on_machine(() => {
    expect run_command("--how-long --seed 1", input: "a\n\n{"b".repeat(61)}\nA\n")
      == CommandResult {
        exit_code: 1,
        stdout: "32 seconds with --seed 1\n".repeat(2),
        stderr: one_too_many + "Refused: line 3\n",
      }

    expect run_command("--how-long ' '") == run_command("' '")
  })
}

test "a full show that fits its limit plays as it does without one" with scenarios {
  on_machine(() => {
    expect run_command("--within 32 --seed 1 a") == run_command("--seed 1 a")
    expect run_command("--how-long --within 129 --seed 3 hello world")
      == CommandResult { stdout: "129 seconds with --seed 3\n" }
  })
}

test "a limit that's too short is refused, with the least that would do" with scenarios {
  on_machine(() => {
    expect run_command("--within 49 hello world") == too_little_time(50)
    expect run_command("--within 62 --speed 70 'Back at 5!'") == too_little_time(63)
    expect run_command("--within 52 --linger 30 a") == too_little_time(53)
  })
}

test "each line gets the whole limit to itself" with scenarios {
  on_machine(() => {
    expect run_command("--how-long --within 32 --seed 1", input: "a\n\nhello\nA\n")
      == CommandResult {
        exit_code: 1,
        stdout: "32 seconds with --seed 1\n".repeat(2),
        stderr: too_little_time(35).stderr + "Refused: line 3\n",
      }
  })
}

test "the animation, the strip and --how-long are all of the same cut" with scenarios {
  on_machine(() => {
    options = "--within 13 --speed 200 --seed 1 lc"
    expect run_command("--how-long {options}").stdout == "12 seconds with --seed 1\n"

    started = Clock.monotonic()
    process = start_command(options, has_terminal: true)
    expect process.wait_for_exit(1m) == 0
    expect 11s < Clock.monotonic() - started <= 12s

    for shown in [process.terminal_output(), run_command(options).stdout] {
      expect shown.contains("OLD DRINKS.") and shown.contains("PANTS FOR SALE.")
      expect shown.contains("doubles back") and shown.contains("It left a note.")
      expect not shown.contains("Dry Gulch") and not shown.contains("Anything here?")
      expect not shown.contains("shopping list") and not shown.contains("Vintage.")
    }
  })
}

test "a cut's comic strip matches its checksum, byte for byte" with scenarios {
  (options, checksum) = each(
    ("--seed 3 --within 45 hi", "e35c72b493e763a2"),
    ("--seed 1 --within 26 lc", "6776577ed317b21d"),
  )

  on_machine(() => {
    run = run_command(options)
    expect run.exit_code == 0 and run.stderr == ""
    expect codec.hex(sha256.sha256(run.stdout)[..8]) == checksum
  })
}

test "a word processor's apostrophes are taken, and count as one character each" with scenarios {
  on_machine(() => {
    longest = "it’s mum’s and dad’s and nan’s and rex’s party at 5 o’clock!"
    expect run_command("--how-long --seed 1 it’s a party")
      == CommandResult { stdout: "127 seconds with --seed 1\n" }

    expect run_command("--how-long --seed 1", input: "‘tis\n{longest}\n")
      == CommandResult { stdout: "68 seconds with --seed 1\n519 seconds with --seed 1\n" }

    expect run_command("--how-long --seed 1 {longest}!")
      == CommandResult { exit_code: 1, stderr: one_too_many }

    expect run_command("--linger 3600 --seed 1 ’") == run_command("--seed 1", input: "'")
  })
}

test "a party ends by naming the greeting that was refused, after the last show" with scenarios {
  on_machine(() => {
    process = start_command("NO_COLOR=1 --seed 1", piped_input: "a\ncafé\nc\n", has_terminal: true)
    expect process.wait_for_exit(2m) == 1
    expect process.terminal_output().lines().last() == "Refused: line 2"
  })
}

test "--how-long names the refused lines too, counting blank ones" with scenarios {
  on_machine(() => {
    expect run_command("--how-long --seed 1", input: "a\ncafé\n\na\n$5 off\n") == CommandResult {
      exit_code: 1,
      stdout: "32 seconds with --seed 1\n".repeat(2),
      stderr: unstocked("é") + unstocked("$") + "Refused: lines 2, 5\n",
    }

    // An argument isn't a line.
    expect run_command("--how-long --seed 1 wait…")
      == CommandResult { exit_code: 1, stderr: unstocked("…") }
  })
}

table Line  | typed: Str | is_refused: Bool {
  greeting  | "a"        | false
  blank     | ""         | false
  spaces    | " \t"      | false
  unstocked | "$5"       | true
  too_slow  | "hello"    | true
  too_long  | "happy birthday to the very best grandmother in the whole canyon" | true
}

type Lines = List<Line> where it.size <= 12

test "whatever the lines, the run ends by naming just those that were refused" (
  lines: Lines,
  is_from_windows: Bool,
  is_only_timed: Bool,
) with scenarios {
  set_time_limit(120s)
  input = lines.map(line => line.typed).join(if is_from_windows { "\r\n" } else { "\n" })
  var numbers = List<Text>()
  for index, line in lines {
    if line.is_refused { numbers.push("{index + 1}") }
  }

  on_machine(() => {
    run = run_command("--within 32 --seed 1 {if is_only_timed { "--how-long" } else { "" }}", input)
    expect run.exit_code == if numbers.is_empty() { 0 } else { 1 }

    // Each refusal has a line of its own first.
    expect run.stderr.lines()[numbers.size..].join("\n") == match numbers {
      [] => ""
      [number] => "Refused: line {number}"
      else => "Refused: lines {numbers.join(", ")}"
    }
  })
}
