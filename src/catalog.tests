import server/scenarios { main_host }
import ./store

// Leaves a session as that build would have saved it.
pub fn downgrade_session(name: Name, build: sessions.OlderBuild) {
  edit_catalog(catalog => sessions.downgrade(edit catalog.sessions[name], build))
}

fn edit_catalog(change: fn(edit Catalog)) {
  main_host().run_function(() => {
    {
      var turn = store.open_to_write("studio")
      turn.change(catalog => change(edit catalog))
    } catch _ {
      panic("couldn't edit the store")
    }
  })
}
