// The text that commands print.
import ./catalog { Catalog }

pub fn status(catalog: Catalog) -> Text {
  var text = "last commit: {catalog.history.head}\n"
  for name in catalog.sessions.keys().sorted() {
    text.add("session {name}: snapshot {catalog.sessions[name].snapshot}\n")
  }

  text
}
