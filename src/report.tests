import ./judging { Outcome }
import ./samples { drawn, options, socket }
import ./wire { Identity }

const found = Identity { serial: "DR", model: "drive" }

fn findings_of(count: Size, outcome: Outcome) -> List<Finding> {
  List.filled(count, Finding { on: none, drawn: drawn("belt", "drive", 1), outcome, uplink: 1 })
}

fn result_with(findings: [Finding], opened: [Socket] = []) -> NetworkResult {
  NetworkResult { name: "line", findings, unplaced: [], opened, stop: none }
}

test "the count of a look at 1200 drives has no separators" {
  output = text([result_with(findings_of(1200, :ready(found)))], options(is_look: true))
  expect output.contains("\n1200 devices drawn: 1200 ready, 0 already configured, 0 not.\n")
}

test "every number in the report is written in plain digits" {
  (assigned, kept, held) = (each(0, 1, 1000), each(0, 1001), each(0, 1002))
  findings = findings_of(assigned, :assigned(found))
    + findings_of(kept, :kept(found))
    + findings_of(held, :wrong_chain(found, 1003, 1004))

  port = socket("SW", 1_000_005)
  refused = Finding { on: port, drawn: none, outcome: :wrong_uplink(found, 1006, 1007) }
  output = text([result_with(findings + [refused], [port])], options())

  total = assigned + kept + held
  devices = if total == 1 { "1 device" } else { "{total} devices" }
  counts = "{assigned} assigned now, {kept} already configured, {held} not."
  expect output.contains("\n{devices} drawn: {counts}\n")
  expect output.count(",") == output.count(", ")
}
