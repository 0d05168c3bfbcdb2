import server/scenarios { main_host }
import ./store

// Leaves a session as a build without `--skip-conflicts` would have saved it.
pub fn forget_origins(name: Name) {
  main_host().run_function(() => {
    {
      var turn = store.open_to_write("studio")
      turn.change(catalog => catalog.sessions[name].origins = none)
    } catch _ {
      panic("couldn't edit the store")
    }
  })
}
