// These tests run the real main on a fake terminal. Time is simulated, so waiting takes no time.
import clock { FakeRandom }
import sockets { FakeSignals }
import system { FakeEnv, FakeLog, FakeStdin, FakeStdout }
import unix { FakeTerminal }
import extra/tui { Frame }
import ./helpers { cards_of }
import ./reader { Screen }

with Env = FakeEnv.new(),
  Log = FakeLog.new(),
  Signals = FakeSignals.new(),
  Stdin = FakeStdin { input: [], stays_open: true },
  Stdout, Console = FakeStdout.new(),
  Terminal = FakeTerminal.new()

test "q quits, and the terminal is put back" {
  // If the q were lost, the program would rightly keep running.
  run_as_written()
  Stdin.after(1s, "\r")
  Stdin.after(2s, "q")
  expect main() == 0 and Terminal.mode is :normal
  expect Stdout.out.contains("EVER HEAVIER DIVERS")
}

// What was on the screen just before the terminal was put back.
fn last_frame() -> Frame {
  var pane = tui.Pane.new(80, 24, 0)
  _ = pane.push(Stdout.out.cut_bytes("\x1b[?1049l").0)
  pane.frame(0)
}

fn last_screen() -> Text { last_frame().text() }

test "the rules come first" {
  run_as_written()
  Stdin.after(1s, "q")
  expect main() == 0 and last_screen().contains("Empty your hand first.")
}

test "--seed chooses the deal" {
  run_as_written()
  Env.arguments = ["--seed", "1"]
  Stdin.after(1s, "\r")
  Stdin.after(2s, "\r")
  Stdin.after(30s, "qy")
  expect main() == 0
    and last_screen().contains("Play two Ducks, weighing 4. The bounce is 4 − 3 = 1.")
}

// The screen at your first turn, when the system's random numbers come from this seed.
fn first_screen(luck: u64) -> Text {
  with Random = FakeRandom { seed: luck }, Stdout, Console = FakeStdout.new() {
    Stdin.after(1s, "\r")
    Stdin.after(2s, "q")
    expect main() == 0
    last_screen()
  }
}

test "without --seed, each run has its own deal" {
  run_as_written()
  expect first_screen(luck: 1) != first_screen(luck: 2)
  expect first_screen(luck: 1) == first_screen(luck: 1)
}

// Closes the rules, and presses these keys. They have to lead to where q quits at once.
fn frame_after(seed: Str, keys: Str) -> Frame {
  Env.arguments = ["--seed", seed]
  with Stdout, Console = FakeStdout.new() {
    Stdin.after(1s, "\r{keys}")
    Stdin.after(2s, "q")
    expect main() == 0
    last_frame()
  }
}

test "a new game begins as the next seed's does, with no rules page, and 0 follows the largest" {
  run_as_written()
  set_time_limit(120s)
  (seed, next_seed, hand) = each(
    ("1", "2", cards_of([1, 1, 2, 2, 4, 6, 6, 6, 9, 10])),
    ("18446744073709551615", "0", cards_of([1, 3, 4, 4, 5, 6, 6, 6, 10, 10])),
  )

  // This is more than a game takes, and at the final scores Enter and Space do nothing.
  new_game = frame_after(seed, "\r ".repeat(60) + "n")
  expect new_game.runs() == frame_after(next_seed, "").runs()
  expect Screen(new_game).your_hand() == hand
}

test "a seed has to be a whole number that fits in 64 bits" {
  Env.arguments = ["--seed", each("-1", "deep", "18446744073709551616")]
  expect main() == 2
}

test "Ctrl-C isn't a success" {
  run_as_written()
  Stdin.after(1s, "\x03")
  expect main() == 130
}

test "on a terminal that's too small, y exits with 0, and Ctrl-C still leaves at once" {
  run_as_written()
  (keys, exit_code) = each(("qy", 0), ("\x03", 130), ("q\x03", 130))
  Stdin.after(1s, "\r\r")
  Terminal.after(2s, 80, 23)
  Signals.after(2s, :winch)
  Stdin.after(3s, keys)
  expect main() == exit_code and Stdout.out.contains("this terminal is 80×23")
}

test "the terminal is put back after SIGTERM" {
  run_as_written()  // If the signal were lost, the program would rightly keep running.
  Signals.after(1s, :term)
  _ = main()
  expect Terminal.mode is :normal and Signals.exit_signal == :term
}

test "with no terminal, the program says so and exits with 1" {
  Terminal.attached = false
  expect main() == 1 and Log.lines.any(line => line.contains("can't use the terminal"))
}
