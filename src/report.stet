// The account as JSON, for other programs to read.
import json { Json }
import ./account { Account, Entry, describe_failure, describe_stop }
import ./records { Tally }

data Report { offered: Tally, input_ended: Bool, stopped_because: Text?, readers: List<Row> }

data Row {
  name: Text,
  essential: Bool,
  policy: Text,
  status: Text,
  reason: Text?,
  exit_code: Int?,
  signal: Int?,
  restarts: Int?,
  sent: Tally,
  missed: Tally,
}

Report is Json

pub fn encode(account: Account) -> Text {
  report = Report {
    offered: account.offered,
    input_ended: account.has_input_ended,
    stopped_because: account.stop.map(stop => describe_stop(stop)),
    readers: account.entries.map(entry => row_of(entry)),
  }

  "{json.encode(report)}\n"
}

fn row_of(entry: Entry) -> Row {
  Row {
    name: entry.terms.name,
    essential: entry.terms.is_essential,
    policy: entry.terms.policy.name(),
    status: entry.status.name(),
    reason: if entry.status is :failed(failure) { describe_failure(failure) } else { none },
    exit_code: if entry.ending is some(:exited(code)) { code } else { none },
    signal: if entry.ending is some(:killed(signal)) { signal } else { none },
    restarts: if entry.terms.restart is none { none } else { entry.restarts },
    sent: entry.sent,
    missed: entry.missed,
  }
}
