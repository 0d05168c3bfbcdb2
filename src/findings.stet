// What the engine has to tell of its work on a store's files. Paths are relative to the store.
import io

pub type Finding =
  | deleted(path: Text)
  | canceled(session: Text)  // The command that was copying files for it has died.
  | stuck(io.Error)          // An action failed, and is still pending.

pub type Severity = routine | unfinished

pub fn Finding.severity(self) -> Severity {
  match self {
    :deleted(_) | :canceled(_) => :routine
    :stuck(_) => :unfinished
  }
}

pub Finding is Shown {
  fn text(self) -> Text {
    match self {
      :deleted(path) => "finished: deleted {path}"
      :canceled(session) => "canceled: an interrupted copy for session {session}"
      :stuck(error) => "still pending: {error.unquoted()}"
    }
  }
}
