// The terms in which claims say that the findings are complete, and rest on the devices' answers.
part of walk

// Each finding is a drawn device that's configured or ready and has its drawn uplink, or isn't
// fitted.
pub spec fn are_as_drawn(findings: [Finding]) -> Bool {
  every finding in findings {
    finding.drawn is some(drawn)
      and if finding.outcome is :not_fitted {
        not drawn.is_fitted
      } else {
        finding.outcome is :assigned(_) | :ready(_) | :kept(_) and finding.uplink == drawn.uplink
      }
  }
}

// No drawn device is left out.
pub spec fn covers_drawing(findings: [Finding], network: drawing.Network) -> Bool {
  every device in network.devices {
    any finding in findings { finding.drawn == device }
  }
}

// A device that's reported as configured is of the drawn type, and has the drawn address. One
// that's ready was heard alone, with the drawn type and uplink.
pub spec fn is_confirmed(finding: Finding) -> Bool {
  match finding.outcome {
    :assigned(found) | :kept(found) => finding.drawn is some(drawn)
      and found.model == drawn.model
      and rules.has_address(found.serial, drawn.address)
    :ready(found) => finding.drawn is some(drawn)
      and found.model == drawn.model
      and was_heard_alone(found, drawn.uplink)
    else => true
  }
}

spec fn was_heard_alone(found: Identity, uplink: Int) -> Bool {
  any Wire.send(_, question) returned :reply(:sight(:one(seen, port))) {
    question == :probe and seen == found and port == uplink
  }
}

// If it had that address already, it answered in the place that's drawn for it.
pub spec fn is_kept_in_place(
  finding: Finding,
  findings: [Finding],
  network: drawing.Network,
) -> Bool {
  if finding.outcome is :kept(found) and finding.drawn is some(drawn) {
    (network.first_fitted() == drawn and answered_alone(found, none))
      or any Wire.send(_, question) returned _ {
        question is :neighbors(some(real))
          and answered_alone(found, real)
          and any parent in findings { has_drawn_port(parent, drawn, real, network) }
      }
  }
}

// `real` is the port that's drawn for `device`, on the device that was found in its parent's place.
// If that has two ports, its cables may be swapped.
spec fn has_drawn_port(
  parent: Finding,
  device: drawing.Device,
  real: Socket,
  network: drawing.Network,
) -> Bool {
  device.on is some(on)
    and parent.drawn is some(above)
    and network.devices.has(above)
    and above.name == on.device
    and parent.outcome.device()?.serial == real.device
    and (real.port == on.port
      or (real.port == above.uplink and rules.is_entered_at(real.device, on.port)))
}

// It was the only configured device that answered on this port.
spec fn answered_alone(found: Identity, socket: Socket?) -> Bool {
  any Wire.send(_, question) returned :reply(:stations(stations)) {
    question == :neighbors(socket) and stations.size == 1 and stations[0].identity == found
  }
}

// Each device that was told apart was asked for its ports, and each of its onward cables has a
// finding too. Unless it's refused, its own finding has the uplink that it named.
pub spec fn lists_its_cables(finding: Finding, findings: [Finding]) -> Bool {
  if finding.outcome.device() is some(found) {
    any Wire.send(_, question) returned :reply(:status(status)) {
      question == :status(found.serial)
        and (if finding.outcome.is_accepted() { finding.uplink == status.uplink })
        and every port in status.linked {
          port == status.uplink
            or is_listed(Socket { device: finding.drawn?.name else found.serial, port }, findings)
        }
    }
  }
}

// The finding's device is accepted, and said that it has the drawn uplink, and no cable but those
// to fitted devices in the drawing.
pub spec fn is_cabled_as_drawn(finding: Finding, network: drawing.Network) -> Bool {
  finding.outcome.is_accepted()
    and finding.outcome.device() is some(found)
    and finding.drawn is some(device)
    and any Wire.send(_, question) returned :reply(:status(status)) {
      question == :status(found.serial)
        and status.uplink == device.uplink
        and every port in status.linked {
          port == device.uplink or any child in network.devices {
            child.is_fitted and child.on == Socket { device: device.name, port }
          }
        }
    }
}

spec fn is_listed(on: Socket, findings: [Finding]) -> Bool {
  any finding in findings { finding.on == on }
}
