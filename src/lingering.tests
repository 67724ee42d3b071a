// --linger, through the real main.
import server/scenarios { CommandResult, run_command, start_command, wait }
import ./main { on_machine, rewind, too_little_time }

// Plays the lines on a terminal, and returns how long that took and the frames that it printed.
fn watch(options: Str, lines: Str) -> (Duration, List<Text>) {
  started = Clock.monotonic()
  process = start_command("NO_COLOR=1 --seed 1 {options}", piped_input: lines, has_terminal: true)
  expect process.wait_for_exit(2h) is not none
  (
    Clock.monotonic() - started,
    process.terminal_output().split_text(rewind).map(frame => "{frame}"),
  )
}

test "every show lingers, at any speed, and a blank or refused line doesn't" with scenarios {
  speed = each(100, 200)
  on_machine(() => {
    lines = "a\n\n$5 off\nc\n"
    extra = watch("--speed {speed} --linger 30", lines).0 - watch("--speed {speed}", lines).0
    expect 60s - 10ms < extra < 60s + 10ms
  })
}

test "an hour's lingering shows nothing but the finished note, and doesn't drift" with scenarios {
  set_time_limit(120s)
  on_machine(() => {
    (usual_time, usual_frames) = watch("", "a\n")
    (time, frames) = watch("--linger 3600", "a\n")
    expect 1h - 10ms < time - usual_time < 1h + 10ms

    note = usual_frames[usual_frames.size - 1].trim_end()
    expect note.contains("It left a note.") and note.contains("1 sign robbed. Nothing left over.")
    expect frames[usual_frames.size - 1..].all(frame => frame.trim_end() == note)
  })
}

test "the next question waits until the note has lingered" with scenarios {
  on_machine(() => {
    process = start_command("NO_COLOR=1 --seed 1 --speed 1000 --linger 30", has_terminal: true)
    process.type_text("a\n")
    wait(33s)
    expect process.terminal_output().count("What should the flood") == 1
    wait(1s)
    expect process.terminal_output().count("What should the flood") == 2
  })
}

test "--linger 0 adds no frame and no time" with scenarios {
  on_machine(() => {
    (usual_time, usual_frames) = watch("", "a\n")
    (time, frames) = watch("--linger 0", "a\n")
    expect frames == usual_frames and usual_time - 10ms < time < usual_time + 10ms
  })
}

test "a window that's too small as the note appears costs it none of its lingering" with scenarios {
  on_machine(() => {
    process = start_command("NO_COLOR=1 --seed 1 --speed 200 --linger 10 a", has_terminal: true)
    wait(15s)
    expect process.terminal_output().contains("It left a note.")

    process.resize(79, 24)
    wait(200ms)
    process.resize(80, 24)
    expect process.wait_for_exit(9.7s) is none
    expect process.wait_for_exit(200ms) == 0
  })
}

test "in a window that's too small from the start, each greeting lingers" with scenarios {
  on_machine(() => {
    process = start_command("NO_COLOR=1 --seed 1 --linger 10", has_terminal: true)
    process.resize(80, 23)
    process.type_text("a\nb\nc\n")
    process.close_input()
    for greetings in 1..=3 {
      wait(9.9s)
      expect process.terminal_output().count("It left a note.") == greetings
      expect process.terminal_output().trim_end().ends_with("Nothing left over.")

      wait(100ms)
    }

    expect process.wait_for_exit(100ms) == 0
    expect not process.terminal_output().contains(rewind)
  })
}

test "--strip, a pipe and a dumb terminal don't linger, and get no extra panel" with scenarios {
  (options, has_terminal) =
    each(("", false), ("--strip", true), ("TERM=dumb", true), ("TERM=dumb NO_COLOR=1", true))
  on_machine(() => {
    started = Clock.monotonic()
    expect run_command("{options} --linger 3600 --seed 1 a", has_terminal: has_terminal)
      == run_command("{options} --seed 1 a", has_terminal: has_terminal)

    expect Clock.monotonic() - started < 1s
  })
}

test "--how-long counts the lingering in seconds on the clock, and doesn't wait" with scenarios {
  (options, answer) = each(
    ("--linger 30 --seed 3 hello world", "159 seconds with --seed 3"),
    ("--linger 30 --speed 200 --seed 3 hello world", "95 seconds with --seed 3"),
    ("--linger 0 --seed 1 a", "32 seconds with --seed 1"),
    ("--speed 1000000 --seed 1 a", "1 second with --seed 1"),
    ("--linger 3600 --speed 1000000 --seed 1 a", "3601 seconds with --seed 1"),
  )

  on_machine(() => {
    started = Clock.monotonic()
    expect run_command("--how-long {options}") == CommandResult { stdout: "{answer}\n" }
    expect Clock.monotonic() - started < 1s
  })
}

test "--how-long counts the lingering for each line that would play" with scenarios {
  on_machine(() => {
    run = run_command("--how-long --linger 10 --seed 1", input: "a\n\n$5 off\nhappy birthday mum\n")
    expect run.exit_code == 1 and run.stderr.contains("$")
    expect run.stdout == "42 seconds with --seed 1\n203 seconds with --seed 1\n"
  })
}

test "a limit counts the lingering, and cuts or refuses the show to keep both" with scenarios {
  on_machine(() => {
    options = "--within 55 --linger 30 --seed 1"
    expect run_command("--how-long {options}", input: "a\nhello\n") == CommandResult {
      exit_code: 1,
      stdout: "52 seconds with --seed 1\n",
      stderr: too_little_time(65).stderr + "Refused: line 2\n",
    }

    expect run_command("{options} a") == run_command("--within 25 --seed 1 a")

    time = watch("--within 55 --linger 30", "a\n").0
    expect time <= 55s and time - watch("--within 25", "a\n").0 > 30s - 10ms
  })
}
