// Phrases and options that are refused, through the real main.
import server/scenarios { CommandResult, run_command, start_command }
import ./main { on_machine, one_too_many, unstocked }

table Line  | typed: Str | is_refused: Bool {
  greeting  | "a"        | false
  blank     | ""         | false
  spaces    | " \t"      | false
  unstocked | "$5"       | true
  too_slow  | "hello"    | true
  too_long  | "happy birthday to the very best grandmother in the whole canyon" | true
}

type Lines = List<Line> where it.size <= 12

test "a bad option exits with 2, and plays nothing" with scenarios {
  on_machine(() => {
    bad_limits: List<Text> = ["--within 0", "--within -30", "--within 30.5", "--within 30s"]
    bad_waits: List<Text> = ["--linger 3601", "--linger 2.5", "--linger -1", "--linger 30s"]
    for option in ["--speed 0", "--speed fast", "--seed x", "--loud"] + bad_limits + bad_waits {
      run = run_command("{option} hi")
      expect run.exit_code == 2 and run.stdout == ""
      expect run.stderr.starts_with("flood: ") and run.stderr.contains(option.cut(' ').0)
    }
  })
}

test "no input, or a phrase that can't be spelled, plays nothing" with scenarios {
  on_machine(() => {
    expect run_command("") == CommandResult {}
    expect run_command("a@b") == CommandResult { exit_code: 1, stderr: unstocked("@") }
  })
}

test "a blank argument, or a line that isn't text, exits with 1" with scenarios {
  on_machine(() => {
    expect run_command("' '")
      == CommandResult { exit_code: 1, stderr: "There's nothing there to spell.\n" }
    expect run_command("", input: [0xff, '\n'])
      == CommandResult { exit_code: 1, stderr: "That isn't UTF-8 text.\nRefused: line 1\n" }
  })
}

test "a control character is refused by its number" with scenarios {
  on_machine(() => {
    run = run_command("", input: "a\u{1b}b\n")
    expect run.exit_code == 1 and run.stdout == ""
    expect run.stderr.starts_with("No sign in the canyon has U+001B. ")
  })
}

test "a refusal at a terminal doesn't spoil the exit code" with scenarios {
  on_machine(() => {
    process = start_command("", has_terminal: true)
    process.type_text("é\n")
    process.close_input()
    expect process.wait_for_exit(1s) == 0
    expect process.terminal_output().contains("No sign in the canyon")
    expect not process.terminal_output().contains("Refused")
  })
}

test "each line gets a show, and a refused one doesn't stop the rest" with scenarios {
  on_machine(() => {
    run = run_command("", input: "a\n\n{"b".repeat(61)}\nc\n")
    expect run.exit_code == 1
    expect run.stderr == one_too_many + "Refused: line 3\n"
    expect run.stdout.count("It left a note.") == 2
  })
}

test "a party ends by naming the greeting that was refused, after the last show" with scenarios {
  on_machine(() => {
    process = start_command("NO_COLOR=1 --seed 1", piped_input: "a\ncafé\nc\n", has_terminal: true)
    expect process.wait_for_exit(2m) == 1
    expect process.terminal_output().lines().last() == "Refused: line 2"
  })
}

test "--how-long refuses and skips the lines that a show would" with scenarios {
  on_machine(() => {
    expect run_command("--how-long --seed 1", input: "a\n\n{"b".repeat(61)}\nA\n")
      == CommandResult {
        exit_code: 1,
        stdout: "32 seconds with --seed 1\n".repeat(2),
        stderr: one_too_many + "Refused: line 3\n",
      }

    expect run_command("--how-long ' '") == run_command("' '")
  })
}

test "--how-long names the refused lines too, counting blank ones" with scenarios {
  on_machine(() => {
    expect run_command("--how-long --seed 1", input: "a\ncafé\n\na\n$5 off\n") == CommandResult {
      exit_code: 1,
      stdout: "32 seconds with --seed 1\n".repeat(2),
      stderr: unstocked("é") + unstocked("$") + "Refused: lines 2, 5\n",
    }

    // An argument isn't a line.
    expect run_command("--how-long --seed 1 wait…")
      == CommandResult { exit_code: 1, stderr: unstocked("…") }
  })
}

test "whatever the lines, the run ends by naming just those that were refused" (
  lines: Lines,
  is_from_windows: Bool,
  is_only_timed: Bool,
) with scenarios {
  set_time_limit(120s)
  input = lines.map(line => line.typed).join(if is_from_windows { "\r\n" } else { "\n" })
  var numbers = List<Text>()
  for index, line in lines {
    if line.is_refused { numbers.push("{index + 1}") }
  }

  on_machine(() => {
    run = run_command("--within 32 --seed 1 {if is_only_timed { "--how-long" } else { "" }}", input)
    expect run.exit_code == if numbers.is_empty() { 0 } else { 1 }

    // Each refusal has a line of its own first.
    expect run.stderr.lines()[numbers.size..].join("\n") == match numbers {
      [] => ""
      [number] => "Refused: line {number}"
      else => "Refused: lines {numbers.join(", ")}"
    }
  })
}
