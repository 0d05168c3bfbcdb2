import server/scenarios { main_host }
import ./store

// Leaves a session as a build without `--skip-conflicts` would have saved it.
pub fn forget_origins(name: Name) {
  forget_trails(name)
  edit_catalog(catalog => catalog.sessions[name].origins = none)
}

// The same, for the first build with it.
pub fn forget_trails(name: Name) {
  edit_catalog(catalog => catalog.sessions[name].trails = none)
}

fn edit_catalog(change: fn(edit Catalog)) {
  main_host().run_function(() => {
    {
      var turn = store.open_to_write("studio")
      turn.change(catalog => change(edit catalog))
    } catch _ {
      panic("couldn't edit the store")
    }
  })
}
