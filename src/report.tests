import ./rules { Outcome }
import ./samples { drawn }
import ./wire { Identity }

const found = Identity { serial: "DR", model: "drive" }

fn findings_of(count: Size, outcome: Outcome) -> List<Finding> {
  List.filled(count, Finding { on: none, drawn: drawn("belt", "drive", 1), outcome, uplink: 1 })
}

fn result_with(findings: [Finding], opened: [Socket] = []) -> NetworkResult {
  NetworkResult { name: "line", findings, unplaced: [], opened, stop: none }
}

test "the count of a look at 1200 drives has no separators" {
  output = text([result_with(findings_of(1200, :ready(found)))], is_look: true)
  expect output.contains("\n1200 devices drawn: 1200 ready, 0 already configured, 0 not.\n")
}
