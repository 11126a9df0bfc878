// Asking the server for news, and sending it the unsent edits.
part of device

// Says that the request gives what the device has from the server, and its filters unless they've
// changed since.
pub spec fn describes(request: Request, device: Device) -> Bool {
  (if request.edition == device.edition { identical(request.filters, device.filters) })
    and every id: Id {
      request.versions.get(id) == device.confirmed.get(id)?.version
    }
}

// Says that no edit can be undone any more, and nothing else has changed but what's packed.
pub spec fn commits_to_edits(before: Device, after: Device) -> Bool {
  identical(after, Device { ..before, undoable: [], packed: after.packed })
}

// Makes a request, after which none of the edits in it can be undone.
pub fn Device.request(edit self) -> Request {
  claim commits_to_edits(old self, self)
  claim result.device == @name and result.round == @round and result.edition == @edition
  claim describes(result, self)
  claim result.acknowledged == @acknowledged and result.edits.items == @outbox

  @undoable = []
  @packed.extend(@outbox[@packed.size..])
  Request {
    device: @name,
    round: @round,
    filters: @filters,
    edition: @edition,
    versions: Map.of(@confirmed.keys(), id => (id, @confirmed[id].version)),
    acknowledged: @acknowledged,
    edits: @packed,
  }
}
