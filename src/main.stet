// fanout --essential NAME POLICY COMMAND --optional NAME POLICY COMMAND ...
//
// Copies standard input to the commands, and ends with an account of what each was sent.
import cli
import exec
import file_changes
import io
import sockets
import system
import tasks
import ./account { Account }
import ./backlog { Backlog }
import ./descriptors
import ./options { Invalid, Options }
import ./process
import ./relay
import ./report
import ./report_file
import ./spool { Spool }

// A child is either a reader's command, which shares this program's output, or a helper. What's
// exported could change what a helper's script does, so no helper inherits it.
claim before exec.start(_, options) {
  options.output is :inherit or options.settings.has(exec.unset("*"))
}

claim never uses Exec.spawn except [exec.start]

// Running out later could fail an essential reader, or spoil a cut-off.
fn check_open_files(readers: Size, largest_allowance: Size) {
  limit = descriptors.limit() else fail Invalid { message: "can't read the limit on open files" }
  needed = descriptors.needed(readers, largest_allowance)
  if limit < needed {
    fail Invalid {
      message: "the limit on open files is {limit}, but this run needs ulimit -n {needed}",
    }
  }
}

fn new_backlog(options: Options, largest_allowance: Size) -> Backlog {
  folder = options.spill_folder()

  // A folder that's wrong is better found now than hours into the stream.
  if largest_allowance > 0 {
    _ = file_changes.create_unnamed(folder) catch e {
      fail Invalid { message: "can't spill to {e}" }
    }
  }

  Backlog.new(options.capacity(), options.delimiter(), Spool.new(folder, largest_allowance))
}

// This isn't `as_cleanup`, whose time may be over by the end of a cut-off. After a signal,
// `time_to_stop` limits it.
fn save_report(account: Account, path: Path) {
  tasks.uncanceled(forever, () => io.save_or_print(path, add => add(report.encode(account))))
}

// Whether this is the account's exit code, or 3 if the report wasn't saved.
spec fn agrees_with_account(exit_code: u8) -> Bool {
  every relay.run returned account {
    exit_code == if save_report failed _ { 3 } else { account.exit_code() }
  }
}

fn run(options: Options) -> u8 {
  claim if succeeds {
    relay.run returned _ and agrees_with_account(result)
  } else {
    relay.run never called
  }

  // No reader starts, and no input is read, until the limit has been checked for all of them.
  claim before relay.run(readers, _, _) {
    any check_open_files(count, allowance) returned _ {
      count == readers.size
        and every reader in readers { reader.terms.policy.disk_allowance() <= allowance }
    }
  }

  if options.report is some(file) { report_file.check(file.path()) }
  requests = options.requests()
  largest_allowance = requests.map(request => request.terms.policy.disk_allowance()).max() else 0
  check_open_files(requests.size, largest_allowance)
  account = relay.run(requests, new_backlog(options, largest_allowance), options.drain)
  io.print_error("fanout: {account.text()}")
  if options.report is some(file) {
    save_report(account, file.path()) catch e {
      return io.report(3, "fanout: the report wasn't saved: {e}")
    }
  }

  account.exit_code()
}

fn main() -> u8 {
  claim if succeeds { agrees_with_account(result) } else { relay.run never called }

  // Success means that every essential reader is complete, unless the user only asked for help.
  claim fails or result != 0 or cli.report returned 0 or any relay.run returned account {
    every entry in account.entries {
      if entry.terms.is_essential { entry.status is :complete }
    }
  }

  options = cli.read<Options>("fanout") catch e { return cli.report(e) }

  // A signal cancels the relay, which then needs long enough to end the readers' commands.
  time_to_stop = process.max_cut_off_time + 5s
  (exit_code, received) = sockets.until_signal([:int, :term, :hup], time_to_stop, () => {
    run(options) catch Invalid(invalid) {
      io.report(2, "fanout: {system.unquoted_line(invalid.message)}")
    }
  })

  if received is some(signal) { Signals.exit_with_signal(signal) }
  exit_code
}
