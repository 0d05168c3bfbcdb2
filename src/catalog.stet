// The root of a store's state. Replacing the saved catalog is the one step that changes a store.
import bytes { Bytes }
import ./history { Commit, History }
import ./names { Name }
import ./problems { Refusal }

// How many finished sessions are remembered, so that a script that was cut off can ask again.
const endings_kept = 1000

// One transaction, which may span many commands.
pub data Session { snapshot: Commit }

pub type Outcome = aborted

data Ending { session: Name, outcome: Outcome }

pub type Catalog {
  pub readonly history: History = History.new(),
  pub readonly sessions: Map<Name, Session> = Map(),
  endings: List<Ending> = [],
}

pub Catalog is Bytes { is_saved = true }

pub fn Catalog.new() -> Catalog { Catalog {} }

pub fn Catalog.session(self, name: Name) -> read Session {
  @sessions.get(name) else fail Refusal.no_session(name)
}

// How the last session of this name ended. None if it's open, or isn't remembered.
pub fn Catalog.outcome(self, name: Name) -> Outcome? {
  @endings.first_where(ending => ending.session == name)?.outcome
}

pub fn Catalog.begin(edit self, name: Name) {
  if @sessions.has(name) { fail Refusal.session_is_open(name) }
  @endings.retain(ending => ending.session != name)
  @sessions[name] = Session { snapshot: @history.head }
}

pub fn Catalog.abort(edit self, name: Name) {
  _ = @session(name)
  @end(name, :aborted)
}

fn Catalog.end(edit self, name: Name, take outcome: Outcome) {
  @sessions.swap_remove(name)
  @endings.push(Ending { session: name, outcome })
  if @endings.size > endings_kept { _ = @endings.remove(0) }
}

test "the last thousand endings are remembered" {
  var catalog = Catalog.new()
  for number in 0..=1000 {
    catalog.begin("s{number}")
    catalog.abort("s{number}")
  }

  expect catalog.outcome("s0") is none and catalog.outcome("s1") == :aborted
}
