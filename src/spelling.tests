import server/scenarios { CommandResult, main_host, power_loss, write_file }
import ./names { Name }
import ./pages
import ./studio {
  all_ok, chmod, contents_of, edit_in_place, edit_store, end_stall, failure, files_in, ok, photos,
  picture, start_stalled, with_album, with_empty_store,
}

with scenarios

test "a picture can't be attached beside one whose name differs only in case" {
  with_empty_store(() => {
    all_ok(["begin ann", "create ann smith", "attach ann smith card/a.jpg --as vows.jpg"])
    expect photos("attach ann smith card/b.jpg --as VOWS.JPG")
      == failure(1, "smith/VOWS.JPG differs only in case from smith/vows.jpg")
  })
}

fn clash(address: Str, other: Str) -> CommandResult {
  failure(1, "{address} differs only in case from {other}")
}

test "a twin of a name that's seen, reserved or committed since is refused" {
  with_album(() => {
    all_ok(["begin ann", "begin bob", "create bob Jones", "attach bob smith card/bob.jpg"])
    ok(each("status", "commit bob", "set ann smith/a.jpg caption Vows", "set ann smith title Vows"))
    before = (files_in("studio"), ok("list -s ann"), ok("show smith -s ann"))
    expect photos("create ann Smith") == clash("Smith", "smith")
    expect photos("create ann jones") == clash("jones", "Jones")
    for (name, other) in [("A.jpg", "a.jpg"), ("bob.JPG", "bob.jpg")] {
      expect photos("attach ann smith card/ann.jpg --as {name}")
        == clash("smith/{name}", "smith/{other}")
    }

    write_file("card/ANN.jpg", "another")
    expect photos("attach ann smith card/ann.jpg card/ANN.jpg")
      == clash("smith/ANN.jpg", "smith/ann.jpg")
    expect (files_in("studio"), ok("list -s ann"), ok("show smith -s ann")) == before
  })
}

test "a twin of a name that's being copied is refused" {
  with_album(() => {
    all_ok(["begin ann", "begin bob"])
    write_file("ANN.JPG", "another")
    copier = start_stalled("attach ann smith card/ann.jpg", at: "card")
    expect photos("attach {each("ann", "bob")} smith ANN.JPG")
      == clash("smith/ANN.JPG", "smith/ann.jpg")
    end_stall()
    expect copier.wait_for_exit(10s) == 0
  })
}

test "a removed name can't be put back beside the twin that took its place" {
  with_album(() => {
    all_ok(["begin ann", "remove ann smith/a.jpg", "attach ann smith card/ann.jpg --as A.JPG"])
    expect photos("attach ann smith card/a.jpg") == clash("smith/a.jpg", "smith/A.JPG")
    all_ok(["remove ann smith", "create ann SMITH"])
    expect photos("create ann smith") == clash("smith", "SMITH")
  })
}

test "names are looked up exactly, and other letters and other albums aren't compared" {
  with_album(() => {
    all_ok(["begin ann", "create ann é", "create ann É", "attach ann é card/a.jpg --as A.JPG"])
    expect photos("replace ann smith card/a.jpg --as A.JPG")
      == failure(1, "there's no record smith/A.JPG")
    ok("commit ann")
    expect photos("show SMITH") == failure(1, "there's no record SMITH")
  })
}

// Moves a record that the session has added to another name, which only an older build would take.
fn rename_unchecked(session: Name, from: Str, to: Str) {
  (some(source), some(target)) = (Address.read(from), Address.read(to)) else panic("bad address")
  edit_store(turn => {
    record = copy turn.catalog.session(session).changes[source].after
    turn.change(catalog => {
      catalog.write(session, target, none, record)
      catalog.write(session, source, record, none)
      catalog.finish(Set(), Set.of(catalog.deletions))  // The new name still needs the file.
    })
  })
}

test "sessions that an older build let add twins don't commit a new pair" {
  with_album(() => {
    (add, first, twin, spare) = each(
      ("create WHO", "jones", "JONES", "spare"),
      ("attach WHO smith card/ann.jpg --as", "smith/x.jpg", "smith/X.JPG", "smith/spare"),
    )

    other = each("ann", "bob")
    all_ok(["begin ann", "begin bob"])
    ok("{add.replace("WHO", other)} {first.trim_prefix("smith/")}")
    ok("{add.replace("WHO", "ann")} spare")
    rename_unchecked("ann", spare, twin)
    ok("commit bob")
    expect photos("commit ann") == clash(twin, first)
    all_ok(["remove ann {twin}", "commit ann", "show {first}"])
  })
}

// Commits a session that has only added to the album, as an older build would.
fn commit_unchecked(session: Name, album: Name) {
  edit_store(turn => {
    var merged = pages.view(turn, session, album)
    records.link_staged_files(edit merged, turn.catalog.history.next_commit())
    written = pages.write(turn, [album], merged)
    turn.change(catalog => catalog.commit(session, written))
  })
}

test "the pairs that a store has already can be changed, removed and put back" {
  with_album(() => {
    all_ok(["begin s", "attach s smith card/ann.jpg", "begin t", "create t spare"])
    rename_unchecked("s", "smith/ann.jpg", "smith/A.JPG")
    rename_unchecked("t", "spare", "SMITH")
    commit_unchecked("s", "smith")
    commit_unchecked("t", "SMITH")

    all_ok(["begin s", "replace s smith card/bob.jpg --as A.JPG", "remove s smith/a.jpg"])
    expect photos("attach s smith card/a.jpg --as a.JPG") == clash("smith/a.JPG", "smith/A.JPG")
    all_ok(["attach s smith card/ann.jpg --as a.jpg", "remove s SMITH", "create s SMITH"])
    all_ok(["attach s SMITH card/b.jpg --as B.JPG", "commit s"])
    expect files_in("studio/pictures")
      == ["SMITH/B.JPG", "smith/A.JPG", "smith/a.jpg", "smith/b.jpg"]
    expect contents_of("studio/pictures/smith/a.jpg") == "Ann's a"

    all_ok(["begin s", "remove s smith/a.jpg", "commit s", "begin s"])
    expect contents_of("studio/pictures/smith/A.JPG") == "Bob's a" and ok("recover") == ""
    expect photos("attach s smith card/a.jpg") == clash("smith/a.jpg", "smith/A.JPG")
  })
}

// Ann has removed smith/a.jpg or its whole album, and added it under another spelling. The scene is
// given the names that pictures/ should have once she commits, of which the new one is the first.
fn with_respelling(scene: fn(List<Text>)) {
  with_album(() => {
    main_host().edit_disk(disk => disk.ignores_case = each(true, false))
    all_ok(["begin reader", "begin ann"])
    if each(true, false) {
      all_ok(["remove ann smith/a.jpg", "attach ann smith card/ann.jpg --as A.JPG"])
      scene(["smith/A.JPG", "smith/b.jpg"])
    } else {
      all_ok(["remove ann smith", "create ann SMITH", "attach ann SMITH card/ann.jpg --as a.jpg"])
      scene(["SMITH/a.jpg"])
    }
  })
}

test "whatever fails in a commit, pictures/ ends with just the new spelling, and no tampering" {
  set_time_limit(120s)
  with_respelling(names => {
    expect not simulate(() => photos("commit ann")).stderr.contains("tampering")
    if each(false, true) { power_loss() }
    ok("commit ann")
    power_loss()
    expect files_in("studio/pictures") == names and ok("recover") == ""
    expect contents_of("studio/pictures/{names[0]}") == "Ann's a"
    expect picture("smith/a.jpg -s reader") == "first a"
  })
}

test "a new spelling doesn't destroy an edit under the old one" {
  with_respelling(names => {
    edit_in_place("studio/pictures/smith/a.jpg", "retouched")
    expect photos("commit ann").exit_code == 0 and files_in("studio/pictures") == names
    expect contents_of("studio/found/1/pictures/smith/a.jpg") == "retouched"
  })
}

test "spellings that come and go while pictures/ can't be changed aren't tampering" {
  with_album(() => {
    main_host().edit_disk(disk => disk.ignores_case = each(true, false))
    chmod("studio/pictures/smith", 0o555)
    last = each("a.jpg", "a.JPG")
    for change in [
      "remove s smith/a.jpg",
      "attach s smith card/ann.jpg --as A.JPG",
      "remove s smith/A.JPG",
      "attach s smith card/bob.jpg --as {last}",
    ] {
      for command in ["begin s", change, "commit s"] {
        outcome = photos(command)
        expect outcome.exit_code == 0 and not outcome.stderr.contains("tampering")
      }
    }

    expect contents_of("studio/pictures/smith/a.jpg") == "first a"
    chmod("studio/pictures/smith", 0o755)
    ok("recover")
    expect files_in("studio/pictures") == ["smith/{last}", "smith/b.jpg"]
    expect contents_of("studio/pictures/smith/{last}") == "Bob's a"
  })
}

test "an album gets its new spelling even if an outside file is in its folder" {
  with_album(() => {
    ignores_case = each(true, false)
    main_host().edit_disk(disk => disk.ignores_case = ignores_case)
    write_file("studio/pictures/smith/notes", "mine")
    all_ok(["begin s", "remove s smith", "create s SMITH", "attach s SMITH card/a.jpg", "commit s"])
    expect files_in("studio/pictures")
      == ["SMITH/a.jpg", if ignores_case { "SMITH/notes" } else { "smith/notes" }]
  })
}

test "an outside file at a new spelling is still in the way" {
  with_album(() => {
    write_file("studio/pictures/smith/A.JPG", "mine")
    all_ok(["begin s", "remove s smith/a.jpg"])
    expect photos("attach s smith card/a.jpg --as A.JPG")
      == failure(1, "an outside file is at pictures/smith/A.JPG; move it away first")
  })
}

test "a picture whose album another session has respelled isn't taken for an outside file" {
  with_album(() => {
    main_host().edit_disk(disk => disk.ignores_case = each(true, false))
    all_ok(["begin cy", "begin ann", "attach ann smith card/ann.jpg"])
    all_ok(["move ann smith SMITH", "commit ann"])
    ok(each("attach cy smith card/bob.jpg --as ann.jpg", "move cy smith/b.jpg smith/ANN.JPG"))
    expect photos("commit cy").exit_code == 3
    expect contents_of("studio/pictures/SMITH/ann.jpg") == "Ann's a"
  })
}
