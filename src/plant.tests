const cabinet: Str = `{"serial": "S1", "type": "switch", "ports": 4}`

fn source(devices: [Str]) -> Text {
  "\{\"networks\": [\{\"name\": \"line\", \"devices\": [{devices.join(", ")}]}]}"
}

fn complaint(devices: [Str]) -> Text {
  _ = parse(source(devices)) catch e { return e.message }
  "none"
}

test "a plant reads back as it was saved" {
  drive = `
    {"serial": "D1", "type": "drive", "on": {"device": "S1", "port": 4}, "uplink": 2,
     "address": "10.0.0.2", "closed": [1]}
    `
  plant = parse(source([cabinet, drive]))
  expect plant.networks[0].devices[1].closed == [1]
  expect parse(plant.file_text()) == plant
}

test "a port has to exist" {
  expect complaint([cabinet, `{"serial": "D1", "type": "a", "on": {"device": "S1", "port": 5}}`])
    == "network line: S1 has no port 5"
  expect complaint([`{"serial": "D1", "type": "a", "uplink": 3}`]).contains("D1 has no port 3")
  expect complaint([`{"serial": "D1", "type": "a", "closed": [3]}`]).contains("D1 has no port 3")
}

test "an unmanaged switch has no settings" {
  expect complaint([`{"serial": "H1", "type": "hub", "unmanaged": true, "address": "10.0.0.1"}`])
    .contains("is unmanaged")
}

test "a serial number belongs to one device, even across networks" {
  text = `
    {"networks": [{"name": "a", "devices": [{"serial": "S1", "type": "switch"}]},
                  {"name": "b", "devices": [{"serial": "S1", "type": "switch"}]}]}
    `
  expect parse(text) fails Invalid { message: "the serial number S1 is used twice" }
}
