// These tests run the real main on a fake terminal. Time is simulated, so waiting takes no time.
import sockets { FakeSignals }
import system { FakeEnv, FakeLog, FakeStdin, FakeStdout }
import tasks
import unix { FakeTerminal }
import extra/tui { Color, Frame, Pane }

with Env = FakeEnv.new(),
  Log = FakeLog.new(),
  Signals = FakeSignals.new(),
  Stdin = FakeStdin { input: [], stays_open: true },
  Stdout, Console = FakeStdout.new(),
  Terminal = FakeTerminal.new()

test "q and y quit, and the terminal is put back" {
  // If the q were lost, the program would rightly keep running.
  run_as_written()
  Stdin.after(2s, " qy")
  expect main() == 0 and Terminal.mode is :normal
  expect Stdout.out.contains("Ahead of the Queen")
}

test "Ctrl-C isn't a success" {
  run_as_written()
  Stdin.after(1s, "\x03")
  expect main() == 130
}

test "the terminal is put back after SIGTERM" {
  run_as_written()  // If the signal were lost, the program would rightly keep running.
  Signals.after(1s, :term)
  _ = main()
  expect Terminal.mode is :normal and Signals.exit_signal == :term
}

test "it says so if there's no terminal" {
  Terminal.attached = false
  expect main() == 1 and Log.lines.any(line => line.contains("can't use the terminal"))
}

test "a seed that isn't a number is refused" {
  Env.arguments = ["--seed", "x"]
  expect main() == 2 and Stdout.out.is_empty()
  expect Log.lines == ["ahead-of-the-queen: --seed has to be an integer (see --help)"]
}

test "--help prints the usage, and is a success" {
  Env.arguments = ["--help"]
  tasks.each_index(1, _ => { _ = main() })  // It quits, which only a task may do in a test.
  expect Stdout.out.starts_with("usage: ahead-of-the-queen [options]")
  expect tasks.Exit.quit.calls.map(call => call.args.code) == [0]
}

// Returns the map as a terminal shows it, once these keys have been typed and acted on.
fn map_after(seed: Int, keys: Str) -> Frame {
  run_as_written()
  Env.arguments = ["--seed", "{seed}"]
  Stdin.after(1s, keys)
  Stdin.after(1m, "\x03")
  expect main() == 130

  var terminal = Pane.new(80, 24, 0)
  _ = terminal.push(Stdout.out.cut_bytes("\x1b[?1049l").0)  // That ends the full screen.

  // The map is the 50 by 16 cells below the header.
  var map = Frame.new((50, 16))
  for row, runs in terminal.frame(0).runs()[1..=16] { map.put_row(0, row, runs) }
  map
}

fn grounds(map: Frame) -> Set<Color> {
  Set.of(map.runs().flat_map(row => row.map(run => run.style.background)))
}

fn ink_of(map: Frame, name: Str) -> Color {
  run = map.runs().join([]).first_where(run => run.text.contains(name))
    else panic("the map doesn't show {name}")
  run.style.color
}

test "with 16 colors the map's ground is black, and its names tell the towns apart" {
  Env.vars["TERM"] = each("xterm", "screen")
  map = map_after(7, " i1\rww")
  expect grounds(map).keys() == [:black]

  // They're warned, inspected and neither.
  expect Set.of(["Ryeton", "Fenley", "Penton"].map(name => ink_of(map, name))).size == 3
}

test "with more colors, the ground has the land's own dark colors" {
  (name, value, expected): (Str, Str, List<Color>) = each(
    ("TERM", "xterm-256color", [:numbered(234), :numbered(235)]),
    (
      "COLORTERM",
      "truecolor",
      [:rgb(58, 50, 18), :rgb(30, 54, 28), :rgb(14, 38, 28), :rgb(46, 40, 40)],
    ),
  )

  Env.vars["TERM"] = "xterm"
  Env.vars[name] = value
  expect grounds(map_after(7, " i1\rww")) == Set.of(expected)
}

type PlainTerminal = xterm | screen | linux

test "with 16 colors, all that's on any map stands out from a black ground" (
  seed: u32,
  terminal: PlainTerminal,
  watches: u8,
) {
  Env.vars["TERM"] = terminal.name
  map = map_after(seed, " i1\r" + " ".repeat(watches % 18))
  for run in map.runs().join([]) {
    expect run.style.background == :black and run.style.color != :black
  }
}
