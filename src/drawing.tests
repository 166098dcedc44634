const cabinet: Str = `{"name": "cabinet", "type": "switch", "address": "10.0.0.1"}`

fn drive(name: Str, address: Str, parent: Str, port: Int) -> Text {
  on = "\{\"device\": \"{parent}\", \"port\": {port}}"
  "\{\"name\": \"{name}\", \"type\": \"drive\", \"address\": \"{address}\", \"on\": {on}}"
}

fn network(name: Str, devices: [Text]) -> Text {
  "\{\"name\": \"{name}\", \"devices\": [{devices.join(", ")}]}"
}

fn source(networks: [Text]) -> Text { "\{\"networks\": [{networks.join(", ")}]}" }

fn complaint(networks: [Text]) -> Text {
  _ = parse(source(networks)) catch e { return e.message }
  "none"
}

fn complaint_beside_cabinet(devices: [Text]) -> Text {
  complaint([network("line", [Text(cabinet)] + devices)])
}

test "a drawing says where each device is plugged in" {
  drawing = parse(source([network("line", [cabinet, drive("belt", "10.0.0.2", "cabinet", 3)])]))
  belt = drawing.networks[0].devices[1]
  expect belt.model == "drive" and "{belt.address}" == "10.0.0.2" and belt.uplink == 1
  expect belt.on == Socket { device: "cabinet", port: 3 }
}

test "the cables have to form a tree" {
  expect complaint_beside_cabinet([drive("belt", "10.0.0.2", "belt", 2)])
    == "network line: belt is on belt, which isn't listed before it"
  expect complaint_beside_cabinet([drive("cabinet", "10.0.0.2", "cabinet", 2)])
    == "network line: cabinet is listed twice"
  expect complaint_beside_cabinet([`{"name": "belt", "type": "drive", "address": "10.0.0.2"}`])
    == `network line: belt needs an "on", since only the first device is plugged into the computer`
}

test "a port takes one cable" {
  expect complaint_beside_cabinet([drive("belt", "10.0.0.2", "cabinet", 1)])
    == "network line: belt is on port 1 of cabinet, which is taken"

  both = [drive("belt", "10.0.0.2", "cabinet", 2), drive("lift", "10.0.0.3", "cabinet", 2)]
  expect complaint_beside_cabinet(both)
    == "network line: lift is on port 2 of cabinet, which is taken"
}

test "an address is drawn once, even across networks" {
  expect complaint([network("a", [cabinet]), network("b", [cabinet])])
    == "the address 10.0.0.1 is used twice"
}

test "a network is drawn once" {
  expect complaint([network("a", [cabinet]), network("a", [cabinet])])
    == "the network name a is used twice"
}

test "a network has a device for the computer to be plugged into" {
  expect complaint([network("a", [])]).contains("can't be empty")
}

test "an address has to suit a single configured device" {
  address = each("192.168.1.250", "0.0.0.0", "127.0.0.1", "224.0.0.1", "255.255.255.255", "::2")
  expect complaint_beside_cabinet([drive("belt", address, "cabinet", 2)])
    .contains("must be an IPv4 address for one device")
}

test "a name has to be printable" {
  expect complaint([network(each("", " ", `a\nb`, `\u001b[2J`), [cabinet])])
    .contains("can't be blank or have control characters")
}

test "a misspelled field isn't skipped" {
  expect complaint([network("line", [cabinet.replace("}", `, "uplnk": 2}`)])]).contains("uplnk")
}
