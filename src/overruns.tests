// Shows that end late, through the real main.
import server/scenarios { start_command, wait }
import ./main { on_machine }

// With this, A is cut to a little under three seconds, and lingers for two.
const tight = "NO_COLOR=1 --seed 1 --speed 1000 --within 5 --linger 2"

// That show is over before 4.8 seconds, and then there's nothing to hold up.
type Tenths = Int where 0 <= it <= 47

// Stops a show, as Ctrl-Z or a terminal that doesn't read would.
fn hold_up(process: scenarios.HostProcess, time: Duration) {
  process.signal(:stop)
  wait(time)
  process.signal(:cont)
}

fn ran_over(seconds: Int) -> Text { "A show ran {seconds} seconds over --within." }

test "wherever a show is held up, it says how late it ended if that's over a second" (
  start: Tenths,
  stall: Tenths,
) with scenarios {
  set_time_limit(120s)
  on_machine(() => {
    started = Clock.monotonic()
    process = start_command("{tight} a", has_terminal: true)
    wait(1ms + 100ms * start)  // Until some time has passed, the program hasn't begun to run.
    hold_up(process, 100ms * stall)
    expect process.wait_for_exit(1m) == 0

    over = Clock.monotonic() - started - 5s
    last = if over > 1s { ran_over(over.ms().ceil_div(1000)) } else { "Nothing left over." }
    expect process.terminal_output().trim_end().trim_suffix("\u{1b}[K").ends_with(last)
  })
}

test "a show with no limit, or the largest, is never late" with scenarios {
  limit = each("", "--within 9223372036854775807")
  on_machine(() => {
    process = start_command("NO_COLOR=1 --seed 1 {limit} a", has_terminal: true)
    wait(1s)
    hold_up(process, 1h)
    expect process.wait_for_exit(1m) == 0
    expect not process.terminal_output().contains("A show ran")
  })
}

// While a laptop's lid is shut, only the time of day moves.
test "a show that the machine slept through is late, and setting the clock back hides nothing"
    with scenarios {
  (jump, stall) = each((59.5s, 0s), (-1h, 59.5s))
  on_machine(() => {
    process = start_command("{tight} a", has_terminal: true)
    wait(1s)
    scenarios.move_clock(jump)
    hold_up(process, stall)
    expect process.wait_for_exit(1m) == 0
    expect process.terminal_output().lines().last() == ran_over(60)
  })
}

test "an overrun is told before the next question, and only then" with scenarios {
  on_machine(() => {
    process = start_command(tight, has_terminal: true)
    process.type_text("a\n")
    wait(1s)
    hold_up(process, 3.5s)

    // The time that it takes to think of a phrase is no part of its show.
    wait(1m)
    lines = process.terminal_output().lines().last_items(2)
    expect lines[0] == ran_over(4) and lines[1].starts_with("What should the flood")

    process.type_text("a\n")
    process.close_input()
    expect process.wait_for_exit(1m) == 0
    expect process.terminal_output().count("A show ran") == 1
  })
}

test "a party ends with its worst overrun, and then its refused lines" with scenarios {
  on_machine(() => {
    process = start_command(tight, piped_input: "a\n$\na\na\na\n", has_terminal: true)
    for stall in [3.5s, 9.5s, 5.5s] {
      wait(1s)
      hold_up(process, stall)
      wait(4s)
    }

    expect process.wait_for_exit(1m) == 1
    expect process.terminal_output().count("A show ran") == 1
    expect process.terminal_output().lines().last_items(2) == [ran_over(10), "Refused: line 2"]
  })
}
