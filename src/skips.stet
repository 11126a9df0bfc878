// Why a command can't be done when its turn comes, and the words for that.
import ./database { Refusal }
import ./records { Id, Node }
import ./syntax

pub type Skip =
  | down(Node)
  | offline(device: Text)
  | refused(Refusal)  // The database refused the office's edit.

  // A device can't make an edit, whether it's typed or retried.
  | not_held
  | already_held
  | being_deleted

  // The command has nothing to work on.
  | no_conflict(Id)
  | no_filter(name: Text)
  | nothing_to_undo
  | already_gone_out

pub fn Skip.message(self) -> Text {
  match self {
    :down(node) => "{syntax.node_name(node)} is down"
    :offline(device) => "{device} is offline"
    :refused(refusal) => syntax.refusal_text(refusal)
    :not_held => "it isn't on the device"
    :already_held => "it's already on the device"
    :being_deleted => "it's being deleted"
    :no_conflict(id) => "there's no conflict for {id}"
    :no_filter(name) => "there's no filter called {name}"
    :nothing_to_undo => "there's nothing to undo"
    :already_gone_out => "the last edit has already gone out"
  }
}
