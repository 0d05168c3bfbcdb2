// The ways that a command can fail, apart from an error of the disk.
import ./names { Name }

// A request that can't be granted. Nothing was changed.
pub type Refusal = not_a_store | folder_not_empty | session_is_open(Name) | no_session(Name)

pub Refusal is Shown {
  fn text(self) -> Text {
    match self {
      :not_a_store => "that folder isn't a store; make one with init"
      :folder_not_empty => "a new store needs an empty folder"
      :session_is_open(name) => "session {name} is already open"
      :no_session(name) => "no session named {name} is open"
    }
  }
}

// One of the engine's files isn't as the engine left it. The path is relative to the store.
pub type Damage = missing(path: Text) | changed(path: Text)

pub Damage is Shown {
  fn text(self) -> Text {
    match self {
      :missing(path) => "{path} was removed outside the engine"
      :changed(path) => "{path} was changed outside the engine"
    }
  }
}
