// fanout --essential NAME POLICY COMMAND --optional NAME POLICY COMMAND ...
//
// Copies standard input to the commands, and ends with an account of what each was sent.
import cli
import io
import system
import ./backlog { Backlog }
import ./options { Invalid, Options }
import ./relay

fn run(options: Options) -> u8 {
  requests = options.requests()
  account = relay.run(requests, Backlog.new(options.capacity(), options.delimiter()))
  io.print_error("fanout: {account.text()}")
  account.exit_code()
}

fn main() -> u8 {
  options = cli.read<Options>("fanout") catch e { return cli.report(e) }
  run(options) catch Invalid(invalid) {
    io.report(2, "fanout: {system.unquoted_line(invalid.message)}")
  }
}
