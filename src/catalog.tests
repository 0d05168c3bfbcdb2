import ./studio { edit_store }

// Leaves a session as that build would have saved it.
pub fn downgrade_session(name: Name, build: sessions.OlderBuild) {
  edit_store(turn => turn.change(catalog => sessions.downgrade(edit catalog.sessions[name], build)))
}
