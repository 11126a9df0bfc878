// The two messages of the protocol. A device sends a request, and the server replies.
//
// A request says all that the server needs to know, so the server keeps no picture of a device that
// could go stale. Either message may be lost, delayed or repeated.
import ./database { Outcome }
import ./filters { Filters }
import ./records { Edit, Id, Records }
import ./shared_list { SharedList }

pub data Request {
  device: Text,
  round: Size,  // Echoed in the reply, so that the device can tell which state the reply builds on.
  filters: Filters,
  edition: Size,  // Echoed too, so that it can tell whether its filters have changed since.
  versions: Map<Id, Size>,  // The version of each record that the device has from the server.
  acknowledged: Size,  // How many of the device's edits came before `edits`.

  // Every request repeats all the unsent edits, so one that goes nowhere mustn't cost a copy.
  edits: SharedList<Edit>,
}

// An evicted record is still on the server, outside the device's slice. A deleted one is gone. One
// that was never created has a name that the server has never had.
pub type Departure = evicted | deleted | never_created

pub data Reply {
  round: Size,
  edition: Size,
  version: Size,  // The version of the database that the slice was taken from.
  outcomes: List<Outcome>,  // Acknowledges the request's edits, in order.
  arrivals: Records,  // The records of the slice that the device lacks or has an old version of.
  departures: Map<Id, Departure>,  // The records that the request names and the slice leaves out.
}
