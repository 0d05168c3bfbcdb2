// The text that commands print.
import codec
import json { Json }
import printf
import system
import ./catalog { Catalog }
import ./findings { Finding }
import ./history { Commit }
import ./names { Address, Name }
import ./records { Records }

// Prints one line on standard error.
pub fn complain(message: Str) { Log.line("photos: {system.unquoted_line(message)}") }

// Complains of each finding that isn't routine.
pub fn warn(findings: [Finding]) {
  for finding in findings {
    if finding.severity() is not :routine { complain("{finding}") }
  }
}

pub fn status(catalog: Catalog) -> Text {
  var text = "last commit: {catalog.history.head}\n"
  for name in catalog.sessions.keys().sorted() {
    text.add("session {name}: snapshot {catalog.sessions[name].snapshot}\n")
  }

  pending = catalog.publications.size + catalog.deletions.size
  if pending > 0 { text.add("pending actions: {pending}\n") }
  text
}

pub fn commit(number: Commit, skipped: [Address]) -> Text {
  var names = skipped.map(address => (system.raw_name_bytes("{address}"), "skipped {address}\n"))
  names.sort()
  names.map(name => name.1).join("") + "committed {number}\n"
}

// An outside file's name can have any character in it.
pub fn report(findings: [Finding]) -> Text {
  findings.map(finding => "{printf.replace_control_chars("{finding}")}\n").join("")
}

data RecordLine is Json { record: Text, fields: Map<Name, Text>, size: Int?, sha256: Text? }

// One line of JSON for each record, in order of their names.
pub fn json_lines(records: Records) -> Text {
  var lines = records.map((address, record) => {
    fields = record.fields.entry_list().sorted_by(entry => entry.key[..])
    RecordLine {
      record: "{address}",
      fields: Map.of(fields, entry => (entry.key, entry.value)),
      size: record.file?.size,
      sha256: record.file.map(file => codec.hex(file.digest)),
    }
  })

  lines.sort_by(line => line.record[..])
  lines.map(line => "{json.encode(line)}\n").join("")
}
