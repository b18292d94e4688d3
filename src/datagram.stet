// Reads the tablets' datagrams from the socket, and says whose they are.
import net

// Far more than the longest valid request. A larger datagram is dropped.
const max_request_size = 4096

pub data Datagram { sender: net.Peer, bytes: List<u8> }

pub spec fn Datagram.is_from(self, address: Str) -> Bool {
  @sender.endpoint() is some(endpoint) and address == "{endpoint.address}"
}

// The port is left out, so that a tablet gains nothing by sending from several.
pub fn Datagram.address(self) -> Text {
  "{(@sender.endpoint() else panic("a UDP sender has an address")).address}"
}

// Returns a datagram only if it has already arrived.
pub fn receive_now(socket: net.Socket) -> Datagram? {
  var bytes = List<u8>()
  :ok(_, sender) = Udp.receive_now(socket, edit bytes, max_request_size) else return none
  Datagram { sender, bytes }
}

pub type Reception = received(Datagram) | interrupted | socket_failed

pub fn receive(socket: net.Socket) -> Reception {
  var bytes = List<u8>()
  match Udp.receive(socket, edit bytes, max_request_size) {
    :ok(_, sender) => :received(Datagram { sender, bytes })
    :refused | :timed_out | :canceled => :interrupted
    :closed | :malformed => :socket_failed
  }
}
