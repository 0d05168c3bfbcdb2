// A catalog that has been restored from a backup, and so is older than the rest of the store.
import server/scenarios { CommandResult, power_loss, read_file_bytes, write_file }
import ./studio {
  all_ok, contents_of, delete, end_stall, failure, files_in, ok, photos, picture, start_stalled,
  with_album,
}

with scenarios

fn back_up(path: Str) -> List<u8> { read_file_bytes("studio/{path}") else panic("no {path}") }

fn restore(path: Str, backup: [u8]) { write_file("studio/{path}", backup) }

test "recovery with an older catalog destroys nothing, so the right one can still be put back" {
  with_album(() => {
    all_ok(["begin reader", "begin ann", "replace ann smith card/ann.jpg --as a.jpg"])
    older = back_up("catalog")
    all_ok(["attach ann smith card/bob.jpg", "commit ann"])
    all_ok(["begin s", "set s smith title Vows", "create s jones", "commit s"])
    ok(each("status", "abort reader"))
    (newer, records) = (back_up("catalog"), ok("show smith") + ok("show jones"))

    restore("catalog", older)
    expect photos(each("recover", "recover --quick", "recover --abort-sessions")).exit_code == 4
    expect photos("recover").exit_code == 4

    restore("catalog", newer)
    _ = photos("recover")
    expect ok("show smith") + ok("show jones") == records
    expect picture("smith/b.jpg") == "first b" and picture("smith/bob.jpg") == "Bob's a"
    expect files_in("studio")
      .any(path => path.ends_with("/a.jpg") and contents_of("studio/{path}") == "Ann's a")
  })
}

test "a commit that an older catalog lacks isn't taken for an unfinished one" {
  with_album(() => {
    older = back_up("catalog")
    all_ok(["begin s", "create s jones", "commit s"])
    restore("catalog", older)
    expect photos("recover") == CommandResult {
      exit_code: 4,
      stdout: """
        tampering: catalog is older than the store; went back from commit 2 to 1
        tampering: records/2 isn't the engine's; left it there

        """,
    }
  })
}

// Commit 2 adds the album jones with a picture, and the catalog is then put back to commit 1.
fn with_older_catalog(scene: fn()) {
  with_album(() => {
    ok("begin ann")
    older = back_up("catalog")
    all_ok(["create ann jones", "attach ann jones card/ann.jpg", "commit ann"])
    restore("catalog", older)
    scene()
  })
}

const refusal: Str = "catalog ends at commit 1, but the store had reached commit 2; "
  + "restore a newer one, or run recover to go on from this one"

test "no command but recover acts on an older catalog, even if the older marker came with it" {
  with_older_catalog(() => {
    if each(false, true) { restore("last-commit-1", "") }
    command = each("status", "list", "get smith/a.jpg -o got", "begin s", "commit ann", "abort ann")
    expect photos(command) == failure(4, refusal)
  })
}

test "whatever fails in that recovery, the store then goes on, and keeps the newer files" {
  set_time_limit(120s)
  with_older_catalog(() => {
    page = back_up("records/2")
    _ = simulate(() => photos("recover"))
    expect photos("recover").exit_code == 4
    power_loss()
    all_ok(["replace ann smith card/bob.jpg --as a.jpg", "commit ann"])
    expect picture("smith/a.jpg") == "Bob's a" and ok("list") == "smith\n"
    expect back_up("records/2") == page and contents_of("studio/vault/3") == "Ann's a"
    expect photos("recover").stdout == """
      tampering: pictures/jones isn't the engine's; left it there
      tampering: records/2 isn't the engine's; left it there
      tampering: vault/3 isn't the engine's; left it there

      """
  })
}

test "an older catalog is usable again once the files that it names are restored too" {
  with_album(() => {
    backups = ["catalog", "records/1", "vault/1"].map(path => (path, back_up(path)))
    all_ok(["begin s", "replace s smith card/ann.jpg --as a.jpg", "commit s"])
    restore("catalog", backups[0].1)
    expect photos("recover").stdout.ends_with("records/1 was removed outside the engine\n")

    for (path, backup) in backups { restore(path, backup) }
    expect photos("recover").exit_code == 4
    expect picture("smith/a.jpg") == "first a"
    expect contents_of("studio/pictures/smith/a.jpg") == "first a"
    expect contents_of("studio/found/1/pictures/smith/a.jpg") == "Ann's a"
  })
}

test "a store with no marker, or an older build's, gets one from the next command that writes" {
  with_album(() => {
    marker = back_up("last-commit-1")
    if each(false, true) { restore("last-commit-1", "") } else { delete("studio/last-commit-1") }
    expect ok("recover") == "" and back_up("last-commit-1") == marker
  })
}

test "a catalog that was backed up during a copy doesn't cost the picture that was then committed" {
  with_album(() => {
    ok("begin ann")
    copier = start_stalled("attach ann smith card/ann.jpg", at: "card")
    older = back_up("catalog")
    end_stall()
    expect copier.wait_for_exit(10s) == 0
    ok("commit ann")
    newer = back_up("catalog")

    restore("catalog", older)
    expect photos("recover").exit_code == 4
    restore("catalog", newer)
    expect photos("recover").stdout == """
      tampering: found/1/vault/3 was set aside earlier; move or delete it
      tampering: vault/3 was changed or removed; restored it

      """
    expect picture("smith/ann.jpg") == "Ann's a"
  })
}

test "aborting an older catalog's session doesn't destroy a picture that it went on to commit" {
  with_album(() => {
    all_ok(["begin ann", "replace ann smith card/ann.jpg --as a.jpg"])
    older = back_up("catalog")
    all_ok(["commit ann", "begin reader", "begin s", "remove s smith/a.jpg", "commit s"])
    restore("catalog", older)
    expect photos("recover --abort-sessions").exit_code == 4
    expect contents_of("studio/found/1/vault/3") == "Ann's a"
  })
}

test "whenever the catalog was backed up, going on from it destroys no later commit's picture" {
  set_time_limit(120s)
  with_album(() => {
    ok("begin ann")
    copier = start_stalled("replace ann smith card/ann.jpg --as a.jpg", at: "card")
    var backups: List<List<u8>> = [back_up("catalog")]
    end_stall()
    expect copier.wait_for_exit(10s) == 0
    for command in [
      "attach ann smith card/bob.jpg",
      "commit ann",
      "begin reader",
      "begin s",
      "remove s smith",
      "commit s",
    ] {
      backups.push(back_up("catalog"))
      ok(command)
    }

    moment = each(0..backups.size)
    restore("catalog", backups[moment])
    if moment == 0 { _ = simulate(() => photos("recover")) }
    expect photos("recover --abort-sessions").exit_code == 4
    power_loss()
    paths = files_in("studio").filter(path => path.contains("vault/"))
    kept = paths.filter_map(path => contents_of("studio/{path}"))
    expect kept.has("Ann's a") and kept.has("Bob's a")
  })
}

test "whatever fails in a recovery that isn't killed, no tampering is mended without a report" {
  set_time_limit(120s)
  with_older_catalog(() => {
    delete("studio/pictures/smith/a.jpg")
    delete("studio/vault/2")
    first = simulate(() => photos("recover"))
    if first.exit_code is 137 | 143 { return }  // SIGKILL or SIGTERM
    reports = first.stdout + first.stderr + photos("recover").stdout
    for start in ["catalog is older", "pictures/smith/a.jpg was ", "vault/2 was "] {
      expect reports.contains("tampering: {start}")
    }
  })
}

// Commits a new album with a picture, and returns a backup of the catalog.
fn add_album(album: Str) -> List<u8> {
  all_ok(["begin s", "create s {album}", "attach s {album} card/ann.jpg", "commit s"])
  back_up("catalog")
}

// Puts back a catalog that lacks a commit. Only `recover` may go on from it.
fn go_back(catalog: [u8]) {
  restore("catalog", catalog)
  for command in ["list", "begin s"] { expect photos(command).exit_code == 4 }
  report = photos("recover")
  expect report.exit_code == 4 and report.stdout.contains("catalog is older than the store")
}

test "putting Tuesday's catalog back doesn't cost what was committed on Wednesday from Monday's" {
  with_album(() => {
    (monday, tuesday) = (back_up("catalog"), add_album("jones"))
    go_back(monday)
    (wednesday, brown) = (add_album("brown"), ok("show brown"))

    go_back(tuesday)
    expect ok("list") == "jones\nsmith\n"
    if each(false, true) { _ = add_album("young") }

    go_back(wednesday)
    expect ok("show brown") == brown and picture("brown/ann.jpg") == "Ann's a"
  })
}

test "commit numbers jump after going back, and until then the newer catalog needs no recovery" {
  with_album(() => {
    (monday, tuesday) = (back_up("catalog"), add_album("jones"))
    if each(false, true) { restore("last-commit-2", "") }  // as an older build left it
    for _ in 0..2 { go_back(monday) }
    recovered = back_up("catalog")

    restore("catalog", tuesday)
    expect ok("list") == "jones\nsmith\n" and ok("recover") == ""
    go_back(recovered)
    expect ok("begin s") == "began at commit 1\n"
    ok("create s brown")
    expect ok("commit s") == "committed 3\n"
  })
}

test "a catalog that has the last commit but lacks an earlier one says so" {
  with_album(() => {
    (monday, tuesday) = (back_up("catalog"), add_album("jones"))
    go_back(monday)
    wednesday = add_album("brown")
    go_back(tuesday)
    restore("catalog", wednesday)
    expect photos("list").stderr
      .contains("ends at commit 3, but lacks others that the store has had")
    expect photos("recover").stdout.contains("went on from its commit 3, without some others")
  })
}

test "a commit that was cut off before its mark isn't taken for a later one with its number" {
  with_album(() => {
    (monday, marker) = (back_up("catalog"), back_up("last-commit-1"))
    unmarked = add_album("jones")
    delete("studio/last-commit-2")
    restore("last-commit-1", marker)
    restore("catalog", monday)
    all_ok(["begin s", "create s brown", "create s young"])
    expect ok("commit s") == "committed 2\n"
    marked = back_up("catalog")

    go_back(unmarked)
    restore("catalog", marked)
    all_ok(["show brown", "show young"])
  })
}

test "a picture that's removed after going back stays in the vault if a missing commit has it" {
  with_album(() => {
    ok("begin reader")
    monday = back_up("catalog")
    all_ok(["begin s", "move s smith/a.jpg smith/c.jpg", "commit s"])
    tuesday = back_up("catalog")
    go_back(monday)
    all_ok(["abort reader", "begin s", "remove s smith", "commit s"])
    expect ok("status") == "last commit: 3\n"

    go_back(tuesday)
    expect picture("smith/c.jpg") == "first a" and picture("smith/b.jpg") == "first b"
  })
}

test "a missing commit's page is kept even if the catalog had the same records under its number" {
  with_album(() => {
    all_ok(["begin s", "set s smith title Vows"])
    files = ["records/1", "vault/1", "vault/2"].map(path => (path, back_up(path)))
    monday = back_up("catalog")
    ok("commit s")
    tuesday = back_up("catalog")
    all_ok(["begin s", "remove s smith", "commit s"])

    for (path, file) in files { restore(path, file) }
    go_back(monday)
    ok("commit s")
    page = back_up("records/2")
    go_back(tuesday)
    ok("begin s")
    _ = photos("remove s smith")
    ok("commit s")
    expect back_up("records/2") == page
  })
}

test "whatever an outsider has named like a later marker, commits go on after a recovery" {
  with_album(() => {
    restore(each("last-commit-9", "last-commit-9/mine", "last-commit-{Int.max_value()}"), "mine")
    _ = photos("recover")
    _ = add_album("jones")
    expect ok("list") == "jones\nsmith\n"
  })
}
