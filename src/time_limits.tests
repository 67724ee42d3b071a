// --how-long and --within, through the real main.
import codec
import sha256
import server/scenarios { CommandResult, run_command, start_command }
import ./main { on_machine, too_little_time }

test "--how-long gives the animation's length, rounded up, and plays nothing" with scenarios {
  (options, answer) = each(
    ("", "129 seconds"),
    ("--strip --speed 200", "65 seconds"),
    ("--speed 1", "12825 seconds"),
    ("--speed 9223372036854775807", "1 second"),
  )

  on_machine(() => {
    expect run_command("--how-long {options} --seed 3 hello world")
      == CommandResult { stdout: "{answer} with --seed 3\n" }
  })
}

test "--how-long names the seed that it picked, and that show takes that long" with scenarios {
  on_machine(() => {
    answer = run_command("--how-long hi").stdout
    [seconds, "seconds", "with", "--seed", seed] = answer.words().list() else panic("{answer}")
    promised = 1s * (seconds.to_int() else panic("{answer}"))
    expect run_command("--how-long hi").stdout != answer

    started = Clock.monotonic()
    expect start_command("--seed {seed} hi", has_terminal: true).wait_for_exit(2m) == 0
    expect promised - 1s < Clock.monotonic() - started < promised + 100ms
  })
}

test "a full show that fits its limit plays as it does without one" with scenarios {
  on_machine(() => {
    expect run_command("--within 32 --seed 1 a") == run_command("--seed 1 a")
    expect run_command("--how-long --within 129 --seed 3 hello world")
      == CommandResult { stdout: "129 seconds with --seed 3\n" }
  })
}

test "a limit that's too short is refused, with the least that would do" with scenarios {
  on_machine(() => {
    expect run_command("--within 49 hello world") == too_little_time(50)
    expect run_command("--within 62 --speed 70 'Back at 5!'") == too_little_time(63)
    expect run_command("--within 52 --linger 30 a") == too_little_time(53)
  })
}

test "each line gets the whole limit to itself" with scenarios {
  on_machine(() => {
    expect run_command("--how-long --within 32 --seed 1", input: "a\n\nhello\nA\n")
      == CommandResult {
        exit_code: 1,
        stdout: "32 seconds with --seed 1\n".repeat(2),
        stderr: too_little_time(35).stderr + "Refused: line 3\n",
      }
  })
}

test "the animation, the strip and --how-long are all of the same cut" with scenarios {
  on_machine(() => {
    options = "--within 13 --speed 200 --seed 1 lc"
    expect run_command("--how-long {options}").stdout == "12 seconds with --seed 1\n"

    started = Clock.monotonic()
    process = start_command(options, has_terminal: true)
    expect process.wait_for_exit(1m) == 0
    expect 11s < Clock.monotonic() - started <= 12s

    for shown in [process.terminal_output(), run_command(options).stdout] {
      expect shown.contains("OLD DRINKS.") and shown.contains("PANTS FOR SALE.")
      expect shown.contains("doubles back") and shown.contains("It left a note.")
      expect not shown.contains("Dry Gulch") and not shown.contains("Anything here?")
      expect not shown.contains("shopping list") and not shown.contains("Vintage.")
    }
  })
}

test "a cut's comic strip matches its checksum, byte for byte" with scenarios {
  (options, checksum) = each(
    ("--seed 3 --within 45 hi", "e35c72b493e763a2"),
    ("--seed 1 --within 26 lc", "6776577ed317b21d"),
  )

  on_machine(() => {
    run = run_command(options)
    expect run.exit_code == 0 and run.stderr == ""
    expect codec.hex(sha256.sha256(run.stdout)[..8]) == checksum
  })
}
