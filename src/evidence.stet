// The terms in which claims say that the findings are complete, and rest on the devices' answers.
part of walk

// Each finding is a drawn device that's configured or ready and has its drawn uplink, or isn't
// fitted.
pub spec fn are_as_drawn(findings: [Finding]) -> Bool {
  every finding in findings {
    finding.drawn is some(drawn)
      and if finding.outcome is :not_fitted {
        not drawn.is_fitted
      } else {
        finding.outcome is :assigned(_) | :ready(_) | :kept(_) and finding.uplink == drawn.uplink
      }
  }
}

// No drawn device is left out.
pub spec fn covers_drawing(findings: [Finding], network: drawing.Network) -> Bool {
  every device in network.devices {
    any finding in findings { finding.drawn == device }
  }
}

// A device that's reported as configured is of the drawn type, and has the drawn address.
pub spec fn is_confirmed(finding: Finding) -> Bool {
  if finding.outcome is :assigned(found) | :kept(found) {
    finding.drawn is some(drawn)
      and found.model == drawn.model
      and rules.has_address(found.serial, drawn.address)
  }
}

// If it had that address already, it answered in the place that's drawn for it.
pub spec fn is_kept_in_place(finding: Finding, network: drawing.Network) -> Bool {
  if finding.outcome is :kept(found) and finding.drawn is some(drawn) {
    (network.first_fitted() == drawn and answered_alone(found, none))
      or any Wire.send(_, question) returned _ {
        question is :neighbors(some(real))
          and answered_alone(found, real)
          and rules.is_drawn_on(network, drawn, real)
      }
  }
}

// It was the only configured device that answered on this port.
spec fn answered_alone(found: Identity, socket: Socket?) -> Bool {
  any Wire.send(_, question) returned :reply(:stations(stations)) {
    question == :neighbors(socket) and stations.size == 1 and stations[0].identity == found
  }
}

// Such a device was asked for its ports. Its finding has the uplink that it named, and each of its
// other cables has a finding too.
pub spec fn lists_its_cables(finding: Finding, findings: [Finding]) -> Bool {
  if finding.outcome is :assigned(found) | :kept(found) and finding.drawn is some(drawn) {
    any Wire.send(_, question) returned :reply(:status(status)) {
      question == :status(found.serial)
        and finding.uplink == status.uplink
        and every port in status.linked {
          port == status.uplink or is_listed(Socket { device: drawn.name, port }, findings)
        }
    }
  }
}

// The device with this one's address said that it has the drawn uplink, and no cable that isn't
// drawn.
pub spec fn is_cabled_as_drawn(device: drawing.Device, network: drawing.Network) -> Bool {
  any Wire.send(_, question) returned :reply(:status(status)) {
    question is :status(serial)
      and rules.has_address(serial, device.address)
      and status.uplink == device.uplink
      and every port in status.linked {
        port == device.uplink or any child in network.devices {
          child.is_fitted and child.on == Socket { device: device.name, port }
        }
      }
  }
}

spec fn is_listed(on: Socket, findings: [Finding]) -> Bool {
  any finding in findings { finding.on == on }
}
