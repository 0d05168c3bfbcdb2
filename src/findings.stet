// What the engine has to tell of its work on a store's files. Paths are relative to the store.
import io
import ./gallery
import ./history { Commit }
import ./names { Address }
import ./problems { Damage }
import ./vault

pub type Finding =
  | published(Address)
  | deleted(path: Text)
  | canceled(session: Text)  // The command that was copying files for it has died.
  | discarded(path: Text)
  | aborted(session: Text)
  | stuck(io.Error)  // An action failed, and is still pending.
  | unchecked(io.Error)
  | unlisted(io.Error)  // A folder couldn't be listed.
  | restored(path: Text)
  | unrestored(path: Text, io.Error)
  | set_aside(path: Text, destination: Text)
  | lost(Address, id: Int)
  | in_found(path: Text)
  | stray(path: Text)
  | damaged(Damage)
  | went_back(head: Commit, reached: Commit)
  | copied_aside(path: Text, destination: Text)

pub type Severity = routine | unfinished | tampering

pub fn Finding.severity(self) -> Severity {
  match self {
    :published(_) | :deleted(_) | :canceled(_) | :discarded(_) | :aborted(_) => :routine
    :stuck(_) | :unchecked(_) | :unlisted(_) => :unfinished
    :restored(_) | :set_aside(_, _) | :lost(_, _) | :in_found(_) | :stray(_) | :damaged(_) =>
      :tampering
    :unrestored(_, _) | :went_back(_, _) | :copied_aside(_, _) => :tampering
  }
}

pub Finding is Shown {
  fn text(self) -> Text {
    match self {
      :published(address) => "finished: updated {gallery.path_of(address)}"
      :deleted(path) => "finished: deleted {path}"
      :canceled(session) => "canceled: an interrupted copy for session {session}"
      :discarded(path) => "canceled: the unfinished file {path}"
      :aborted(session) => "canceled: session {session}"
      :stuck(error) => "still pending: {error.unquoted()}"
      :unchecked(error) | :unlisted(error) => "not checked: {error.unquoted()}"
      :restored(path) => "tampering: {path} was changed or removed; restored it"
      :unrestored(path, error) =>
        "tampering: {path} was changed or removed; couldn't restore it: {error.unquoted()}"
      :set_aside(path, destination) =>
        "tampering: {path} wasn't the engine's; moved it to {destination}"
      :lost(address, id) =>
        "tampering: {vault.path_of(id)}, a version of {address}, was changed or removed"
      :in_found(path) => "tampering: {path} was set aside earlier; move or delete it"
      :stray(path) => "tampering: {path} isn't the engine's; left it there"
      :damaged(damage) => "tampering: {damage}"
      :went_back(head, reached) if head == reached => "tampering: catalog is older than the store; went on from its commit {head}, without some others"
      :went_back(head, reached) =>
        "tampering: catalog is older than the store; went back from commit {reached} to {head}"
      :copied_aside(path, destination) =>
        "tampering: {path} may be a later commit's; kept a copy as {destination}"
    }
  }
}
