// The ways that a command can fail, apart from an error of the disk.
import io
import ./history { Commit }
import ./names { Address, Name }

// A request that can't be granted. Nothing was changed.
pub type Refusal =
  | not_a_store
  | folder_not_empty
  | session_is_open(Name)
  | no_session(Name)
  | still_copying(Name)
  | already_committed(Name)
  | begun_again(Name)
  | no_record(Address)
  | record_exists(Address)
  | taken_since_snapshot(Address)
  | reserved(Address, holder: Name)
  | differs_in_case(Address, other: Address)
  | outside_file(path: Text)
  | named_twice(Address)
  | moved_twice(Address)
  | moved_to_twice(Address)
  | moved_during_copy(Address)
  | bad_name(Text)
  | not_a_picture(Address)
  | output_in_store
  | output_dangles
  | output_exists
  | changed_during_export(Address)

pub Refusal is Shown {
  fn text(self) -> Text {
    match self {
      :not_a_store => "that folder isn't a store; make one with init"
      :folder_not_empty => "a new store needs an empty folder"
      :session_is_open(name) => "session {name} is already open"
      :no_session(name) => "no session named {name} is open"
      :still_copying(name) => "another command is still copying files for session {name}"
      :already_committed(name) => "session {name} has already committed"
      :begun_again(name) => "another session named {name} was begun while this command ran"
      :no_record(address) => "there's no record {address}"
      :record_exists(address) => "{address} already exists"
      :taken_since_snapshot(address) => "another session has added {address} since this one began"
      :reserved(address, holder) => "the name {address} is reserved by session {holder}"
      :differs_in_case(address, other) => "{address} differs only in case from {other}"
      :outside_file(path) => "an outside file is at {path}; move it away first"
      :named_twice(address) => "two of the files would be named {address}"
      :moved_twice(address) => "{address} would be moved twice"
      :moved_to_twice(address) => "two records would be moved to {address}"
      :moved_during_copy(address) => "this session moved {address} during the copy"
      :bad_name(text) => "{text} can't be a picture's name"
      :not_a_picture(address) => "{address} is an album, and not a picture"
      :output_in_store => "the output can't be inside the store"
      :output_dangles => "the output is a link to a file that isn't there"
      :output_exists => "an export needs a folder that doesn't exist yet"
      :changed_during_export(address) => "this session changed {address} during the export"
    }
  }
}

// One of the engine's files isn't as the engine left it. The path is relative to the store.
pub type Damage =
  | missing(path: Text)
  | changed(path: Text)
  | older_catalog(head: Commit, reached: Commit)

// What a failure to read the engine's file at `path` shows, unless it's an error of the disk.
pub fn damage_shown(path: Str, error: io.Error) -> Damage? {
  match error.reason {
    :missing => :missing(path)
    :is_folder | :not_folder | :not_file | :link => :changed(path)
    else => none
  }
}

pub Damage is Shown {
  fn text(self) -> Text {
    match self {
      :missing(path) => "{path} was removed outside the engine"
      :changed(path) => "{path} was changed outside the engine"
      :older_catalog(head, reached) if head == reached =>
        "catalog ends at commit {head}, but lacks others that the store has had; "
          + "restore a newer one, or run recover to go on from this one"
      :older_catalog(head, reached) =>
        "catalog ends at commit {head}, but the store had reached commit {reached}; "
          + "restore a newer one, or run recover to go on from this one"
    }
  }
}
