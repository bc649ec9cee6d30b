// copydesk: the story queue of a night copy desk.
import cli
import io
import system
import zone
import ./desk { Desk }
import ./dialog
import ./session { Session }

// Runs a copy desk's story queue. Type help at its prompt for the commands.
data Options {}

Options is cli.Cli

// A story is only released after a yes to the same command's question, and by the clock's time.
claim before desk.Desk.release(_, _, now) inside session.Session.step {
  last dialog.Dialog.confirm returned true and last Clock.now returned now
}

fn run() {
  var session = Session(Desk(), zone.local(system.time_zone()))
  while session.step() is some(reply) { dialog.say(reply) }
}

fn main() -> u8 {
  _ = cli.read<Options>("copydesk") catch e { return cli.report(e) }
  run() catch e { return io.report(1, "copydesk: {e}") }
  0
}
