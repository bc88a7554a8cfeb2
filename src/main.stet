// ahead-of-the-queen [--seed N]
//
// Plays the game on the terminal until the player quits.
import cli
import io
import screen_io { ScreenIo }
import terminal
import extra/term_ui as ui
import ./app { App }
import ./view

// Ride ahead of a ravenous royal court, and choose where it stays.
data Options {
  seed: Int?,  // play this kingdom, instead of a random one
}

Options is cli.Cli { seed as "--seed N" }

// A random seed is short enough to read off the screen and pass to a friend.
const random_seeds = 100_000

// How long the program has to finish after a signal such as SIGTERM.
const time_to_stop = 5s

// The game reads only single keys, so Esc and a quick second key are two keys and not Alt.
const screen_options = ui.Options { uses_mouse: false, uses_alt: false }

// Takes over the terminal, runs the view until it ends, and then puts the terminal back.
fn run_on_screen(edit app: App) -> ui.Ending {
  (ending, received) = terminal.full_screen(time_to_stop, screen => with ScreenIo = screen.io() {
    color_support = ScreenIo.palette()
    ui.run(edit app, screen_options, (edit draft, edit provider) => with ui.View = edit provider {
      view.show(edit draft, color_support)
    })
  })

  // If a signal stopped the program, it exits by that signal once main has returned.
  if received is some(signal) { Signals.exit_with_signal(signal) }
  ending
}

fn main() -> u8 {
  options = cli.read<Options>("ahead-of-the-queen") catch e { return cli.report(e) }
  var app = App.new(options.seed else Random.below(random_seeds))
  ending = run_on_screen(edit app) catch e {
    return io.report(1, "ahead-of-the-queen: can't use the terminal: {e}")
  }

  match ending {
    :quit => 0
    :interrupted => 130  // as a shell reports Ctrl-C
  }
}
