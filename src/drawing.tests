import ./samples

const cabinet: Str = `{"name": "cabinet", "type": "switch", "address": "10.0.0.1"}`

fn drive(name: Str, address: Str, parent: Str, port: Int) -> Text {
  on = "\{\"device\": \"{parent}\", \"port\": {port}}"
  "\{\"name\": \"{name}\", \"type\": \"drive\", \"address\": \"{address}\", \"on\": {on}}"
}

fn network(name: Str, devices: [Text]) -> Text {
  "\{\"name\": \"{name}\", \"devices\": [{devices.join(", ")}]}"
}

fn source(networks: [Text]) -> Text { "\{\"networks\": [{networks.join(", ")}]}" }

fn complaint(networks: [Text]) -> Text {
  _ = parse(source(networks)) catch e { return e.message }
  "none"
}

fn complaint_beside_cabinet(devices: [Text]) -> Text {
  complaint([network("line", [Text(cabinet)] + devices)])
}

test "a drawing says where each device is plugged in" {
  drawing = parse(source([network("line", [cabinet, drive("belt", "10.0.0.2", "cabinet", 3)])]))
  belt = drawing.networks[0].devices[1]
  expect belt.model == "drive" and "{belt.address}" == "10.0.0.2" and belt.uplink == 1
  expect belt.on == Socket { device: "cabinet", port: 3 }
}

test "the cables have to form a tree" {
  expect complaint_beside_cabinet([drive("belt", "10.0.0.2", "belt", 2)])
    == "network line: belt is on belt, which isn't listed before it"
  expect complaint_beside_cabinet([drive("cabinet", "10.0.0.2", "cabinet", 2)])
    == "network line: cabinet is listed twice"
  expect complaint_beside_cabinet([`{"name": "belt", "type": "drive", "address": "10.0.0.2"}`])
    == `network line: belt needs an "on", since only the first device is plugged into the computer`
}

test "a port takes one cable" {
  expect complaint_beside_cabinet([drive("belt", "10.0.0.2", "cabinet", 1)])
    == "network line: belt is on port 1 of cabinet, which is taken"

  both = [drive("belt", "10.0.0.2", "cabinet", 2), drive("lift", "10.0.0.3", "cabinet", 2)]
  expect complaint_beside_cabinet(both)
    == "network line: lift is on port 2 of cabinet, which is taken"
}

test "an address is drawn once, even across networks" {
  expect complaint([network("a", [cabinet]), network("b", [cabinet])])
    == "the address 10.0.0.1 is used twice"
}

test "a network is drawn once" {
  expect complaint([network("a", [cabinet]), network("a", [cabinet])])
    == "the network name a is used twice"
}

test "a network has a device for the computer to be plugged into" {
  expect complaint([network("a", [])]).contains("can't be empty")
}

test "an address has to suit a single configured device" {
  address = each("192.168.1.250", "0.0.0.0", "127.0.0.1", "224.0.0.1", "255.255.255.255", "::2")
  expect complaint_beside_cabinet([drive("belt", address, "cabinet", 2)])
    .contains("must be an IPv4 address for one device")
}

test "a name has to be printable" {
  expect complaint([network(each("", " ", `a\nb`, `\u001b[2J`), [cabinet])])
    .contains("can't be blank or have control characters")
}

test "a misspelled field isn't skipped" {
  expect complaint([network("line", [cabinet.replace("}", `, "uplnk": 2}`)])]).contains("uplnk")
}

fn not_fitted(device: Str) -> Text { "{device.trim_suffix("}")}, \"fitted\": false}" }

test "a device that isn't fitted still needs a name, an address and a place of its own" {
  belt = drive("belt", "10.0.0.2", "cabinet", 2)
  (other, problem) = each(
    (drive("belt", "10.0.0.3", "cabinet", 3), "belt is listed twice"),
    (drive("lift", "10.0.0.2", "cabinet", 3), "10.0.0.2 is used twice"),
    (drive("lift", "10.0.0.3", "cabinet", 2), "which is taken"),
  )

  expect complaint_beside_cabinet([not_fitted(belt), other]).ends_with(problem)
}

test "a network needs a device that's fitted" {
  expect complaint([network("a", [not_fitted(cabinet)])])
    .contains("only devices that aren't fitted")
}

test "two devices can't move up to one place" {
  both = [drive("belt", "10.0.0.2", "cabinet", 2), drive("lift", "10.0.0.3", "cabinet", 3)]
  expect complaint([network("a", [not_fitted(cabinet)] + both)])
    == "network a: belt and lift would be in one place, without the devices that aren't fitted"
}

// Where a device ends up, if it's moved up one place at a time.
fn moved_up(devices: [Device], device: Device) -> Socket? {
  parent = try devices.first_where(other => other.name == device.on?.device)
  if parent.is_fitted { device.on } else { moved_up(devices, parent) }
}

// For each device, which earlier one it's on, and whether it's fitted.
type Tree = List<(u8, Bool)> where 1 <= it.size <= 8

test "fitted devices move up past any number that aren't" (tree: Tree) {
  var devices = List<Device>()
  for at, (choice, is_fitted) in tree {
    on: Socket? = if at == 0 { none } else { samples.socket("D{Int(choice) % at}", at + 1) }
    devices.push(Device { ..samples.drawn("D{at}", "drive", u16(at + 1), on), is_fitted })
  }

  text = source([network("a", devices.map(device => json.encode(device)))])
  expected = devices.map(device => {
    Device { ..device, on: if device.is_fitted { moved_up(devices, device) } else { device.on } }
  })

  places = expected.filter(device => device.is_fitted).map(device => device.on)
  if places.is_empty() or Set.of(places).size < places.size {
    expect parse(text) fails Invalid { .. }
  } else {
    expect parse(text).networks[0].devices == expected
  }
}
