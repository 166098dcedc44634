// Shows each change on standard error as it's made, so that the integrator can follow the work.
import system
import tasks
import ./wire { Request, Wire }

pub data Tracer { is_on: Bool }

pub Tracer is Wire {
  fn send(self, network: Str, request: Request) -> Wire.send {
    if @is_on and describe_change(request) is some(change) {
      Log.line(system.unquoted_line("{network}: {change}"))
    }

    // The log may have waited for its reader, so the request's time limit starts afresh.
    tasks.uncanceled(forever, () => Wire.send(network, request))
  }
}

fn describe_change(request: Request) -> Text? {
  match request {
    :open_all => "open every port"
    :open(socket) => "open {socket.device}:{socket.port}"
    :close(socket) => "close {socket.device}:{socket.port}"
    :keep_quiet(serial) => "have {serial} keep quiet"
    :isolate_fresh => "have fresh devices close their onward ports"
    :assign(serial, address) => "assign {address} to {serial}"
    :roll_call | :neighbors(_) | :status(_) | :probe => none
  }
}
