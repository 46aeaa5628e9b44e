// These tests run the real main on a fake terminal. Time is simulated, so waiting takes no time.
import sockets { FakeSignals }
import system { FakeEnv, FakeLog, FakeStdin, FakeStdout }
import unix { FakeTerminal }
import ./testing/keyboard { ctrl_c, enter }

with Env = FakeEnv { vars: Map(), arguments: ["--day", "7"] },
  Log = FakeLog.new(),
  Signals = FakeSignals.new(),
  Stdin = FakeStdin { input: [], stays_open: true },
  Stdout, Console = FakeStdout.new(),
  Terminal = FakeTerminal.new()

test "q quits, and the terminal is put back" {
  // If the q were lost, the program would rightly keep running.
  run_as_written()
  Stdin.after(1s, enter)
  Stdin.after(2s, "q")
  expect main() == 0 and Terminal.mode is :normal
  expect Stdout.out.contains("Order book")
}

test "Ctrl-C isn't a success" {
  run_as_written()
  Stdin.after(1s, ctrl_c)
  expect main() == 130
}

test "in a week that's under way, q and y quit with 0, and Ctrl-C needs no answer" {
  run_as_written()
  (keys, status) = each(("qy", 0), (ctrl_c, 130), ("q{ctrl_c}", 130), ("qq{ctrl_c}", 130))
  Env.arguments = ["--week", "19"]
  Stdin.after(1s, enter)
  Stdin.after(2s, keys)
  expect main() == status and Terminal.mode is :normal
}

test "the terminal is put back after SIGTERM" {
  run_as_written()  // If the signal were lost, the program would rightly keep running.
  Signals.after(1s, :term)
  _ = main()
  expect Terminal.mode is :normal and Signals.exit_signal == :term
}

test "with no terminal, the game says so and fails" {
  Terminal.attached = false
  expect main() == 1 and Log.lines.any(line => line.contains("can't use the terminal"))
}

test "a day lasts three minutes" {
  run_as_written()
  (wait, has_rung) = each((179s, false), (181s, true))
  Stdin.after(1s, enter)
  Stdin.after(1s + wait, "q")
  expect main() == 0 and Stdout.out.contains("True value") == has_rung
}

// Between pauses the floor is on show for a fifth of a second, which is less than a tick.
test "in the real event loop, going on plays a tick, and the next comes a full tick later" {
  run_as_written()
  (pauses, last_wait, has_rung) = each((719, 240ms, false), (719, 260ms, true), (720, 1ms, true))
  Stdin.after(1s, "{enter}p")
  for at in 0..pauses {
    Stdin.after(2s + 200ms * at, if at == 0 { "p" } else { "pp" })
  }

  Stdin.after(2s + 200ms * (pauses - 1) + last_wait, "q")
  expect main() == 0 and Stdout.out.contains("True value") == has_rung
}

test "a length or a day that's out of range is refused" {
  Env.arguments = each(["--seconds", "0"], ["--seconds", "3601"], ["--day", "4294967296"])
  expect main() == 2
}

test "--seconds shortens or lengthens the day" {
  run_as_written()
  (seconds, has_rung) = (each(90, 360), each(false, true))
  Env.arguments = if seconds == 90 { ["--seconds", "90"] } else { ["--seconds", "360"] }
  Stdin.after(1s, enter)
  Stdin.after(Duration.from_seconds(seconds + if has_rung { 2 } else { 0 }), "qy")
  expect main() == 0 and Stdout.out.contains("True value") == has_rung
}

test "--week plays that week, --day that day alone, and neither a week at random" {
  run_as_written()
  choice = each(0..3)
  Env.arguments = match choice {
    0 => ["--week", "12"]
    1 => ["--day", "12"]
    else => []
  }

  Stdin.after(1s, "q")
  expect main() == 0
  expect Stdout.out.contains(["on Monday of week 12.", "on day 12.", "on Monday of week "][choice])
}

test "--week with --day, or out of range, is refused before the screen is taken over" {
  Env.arguments = each(["--week", "12", "--day", "12"], ["--week", "4294967296"])
  expect main() == 2 and Log.lines.any(line => line.contains("--week"))
  expect Stdout.out.is_empty() and Terminal.mode is :normal
}
