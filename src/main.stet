// wrecking-ball [ESTATE]
//
// Plays Before the Wrecking Ball on the whole terminal.
import cli
import io
import screen_io { ScreenIo }
import terminal
import extra/term_ui as ui
import ./app { App }
import ./view

// Rebuild a housing estate while everyone still lives there.
data Options {
  estate: u32?,  // play the estate with this number, and not a random one
}

Options is cli.Cli { estate as "ESTATE" }

// A random estate's number is kept short, so that it's easy to note down and play again.
const random_estates = 100_000

// How long the program has to finish after a signal such as SIGTERM.
const time_to_stop = 5s

// Takes over the terminal, runs the view until it ends, and then puts the terminal back.
fn run_on_screen(edit app: App) -> ui.Ending {
  (ending, received) = terminal.full_screen(time_to_stop, screen => with ScreenIo = screen.io() {
    options = ui.Options { uses_mouse: false, uses_alt: false }
    ui.run(edit app, options, (edit draft, edit provider) => with ui.View = edit provider {
      view.show(edit draft)
    })
  })

  // If a signal stopped the program, it exits by that signal once main has returned.
  if received is some(signal) { Signals.exit_with_signal(signal) }
  ending
}

fn main() -> u8 {
  options = cli.read<Options>("wrecking-ball") catch e { return cli.report(e) }
  var app = App.new(options.estate else u32(Random.below(random_estates)))
  app.mode = :reading_help
  ending = run_on_screen(edit app) catch e {
    return io.report(1, "wrecking-ball: can't use the terminal: {e}")
  }

  match ending {
    :quit => 0
    :interrupted => 130  // as a shell reports Ctrl-C
  }
}
