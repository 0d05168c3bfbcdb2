import server/scenarios { check_all_or_nothing, read_file, write_file }
import ./studio { all_ok, delete, failure, ok, photos, with_album, with_empty_store, with_machine }

with scenarios

test "a store has to be made before it's used" {
  with_machine(() => {
    expect photos("status") == failure(1, "that folder isn't a store; make one with init")
    ok("init")
    expect ok("status") == "last commit: 0\n"
  })
}

test "init doesn't take over a folder that has files in it" {
  with_machine(() => {
    write_file("studio/notes.txt", "mine")
    expect photos("init") == failure(1, "a new store needs an empty folder")
  })
}

test "a damaged catalog is reported, and isn't overwritten" {
  with_empty_store(() => {
    write_file("studio/catalog", "scribbles")
    expect photos("status") == failure(4, "catalog was changed outside the engine")
    ok("init")
    expect read_file("studio/catalog") == "scribbles"
  })
}

test "whatever fails, init makes a whole store or none" {
  with_machine(() => check_all_or_nothing("studio init", reads: ["studio status"]))
}

test "a store that has lost its catalog is reported, and isn't started afresh" {
  with_album(() => {
    delete("studio/catalog")
    expect photos("recover") == failure(4, "catalog was removed outside the engine")
    expect photos("init") == failure(1, "a new store needs an empty folder")
  })
}

test "a lost catalog is reported even if the store never had a picture" {
  with_empty_store(() => {
    all_ok(["begin s", "create s smith", "commit s"])
    delete("studio/catalog")
    expect photos("recover") == failure(4, "catalog was removed outside the engine")
  })
}

test "a folder of other files isn't taken for a damaged store" {
  with_machine(() => {
    write_file("studio/records/notes.txt", "mine")
    expect photos("recover") == failure(1, "that folder isn't a store; make one with init")
  })
}
