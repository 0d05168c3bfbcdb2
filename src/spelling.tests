import io
import server/scenarios { CommandResult, main_host, start_command, write_file }
import ./names { Name }
import ./pages
import ./problems { Damage }
import ./store { Store }
import ./studio { contents_of, all_ok, failure, files_in, ok, photos, with_album, with_empty_store }

with scenarios

test "a picture can't be attached beside one whose name differs only in case" {
  with_empty_store(() => {
    all_ok(["begin ann", "create ann smith", "attach ann smith card/a.jpg --as vows.jpg"])
    expect photos("attach ann smith card/b.jpg --as VOWS.JPG")
      == failure(1, "smith/VOWS.JPG differs only in case from smith/vows.jpg")
  })
}

fn clash(address: Str, other: Str) -> CommandResult {
  failure(1, "{address} differs only in case from {other}")
}

test "a twin of a name that's seen, reserved or committed since is refused" {
  with_album(() => {
    all_ok(["begin ann", "begin bob", "create bob Jones", "attach bob smith card/bob.jpg"])
    ok(each("status", "commit bob", "set ann smith/a.jpg caption Vows", "set ann smith title Vows"))
    before = (files_in("studio"), ok("list -s ann"), ok("show smith -s ann"))
    expect photos("create ann Smith") == clash("Smith", "smith")
    expect photos("create ann jones") == clash("jones", "Jones")
    for (name, other) in [("A.jpg", "a.jpg"), ("bob.JPG", "bob.jpg")] {
      expect photos("attach ann smith card/ann.jpg --as {name}")
        == clash("smith/{name}", "smith/{other}")
    }

    write_file("card/ANN.jpg", "another")
    expect photos("attach ann smith card/ann.jpg card/ANN.jpg")
      == clash("smith/ANN.jpg", "smith/ann.jpg")
    expect (files_in("studio"), ok("list -s ann"), ok("show smith -s ann")) == before
  })
}

test "a twin of a name that's being copied is refused" {
  with_album(() => {
    all_ok(["begin ann", "begin bob"])
    write_file("ANN.JPG", "another")
    main_host().set_disk_fault(:stalled("card"))
    copier = start_command("studio attach ann smith card/ann.jpg")
    expect copier.wait_for_exit(10s) is none
    expect photos("attach {each("ann", "bob")} smith ANN.JPG")
      == clash("smith/ANN.JPG", "smith/ann.jpg")
    main_host().set_disk_fault(:ok)
    expect copier.wait_for_exit(10s) == 0
  })
}

test "a removed name can't be put back beside the twin that took its place" {
  with_album(() => {
    all_ok(["begin ann", "remove ann smith/a.jpg", "attach ann smith card/ann.jpg --as A.JPG"])
    expect photos("attach ann smith card/a.jpg") == clash("smith/a.jpg", "smith/A.JPG")
    all_ok(["remove ann smith", "create ann SMITH"])
    expect photos("create ann smith") == clash("smith", "SMITH")
  })
}

test "names are looked up exactly, and other letters and other albums aren't compared" {
  with_album(() => {
    all_ok(["begin ann", "create ann é", "create ann É", "attach ann é card/a.jpg --as A.JPG"])
    expect photos("replace ann smith card/a.jpg --as A.JPG")
      == failure(1, "there's no record smith/A.JPG")
    ok("commit ann")
    expect photos("show SMITH") == failure(1, "there's no record SMITH")
  })
}

fn edit_store(work: fn(edit Store) fails io.Error | Damage | Refusal) {
  main_host().run_function(() => {
    {
      var turn = store.open_to_write("studio")
      work(edit turn)
    } catch _ {
      panic("couldn't edit the store")
    }
  })
}

// Moves a record that the session has added to another name, which only an older build would take.
fn rename_unchecked(session: Name, from: Str, to: Str) {
  (some(source), some(target)) = (Address.read(from), Address.read(to)) else panic("bad address")
  edit_store(turn => {
    record = copy turn.catalog.session(session).changes[source].after
    turn.change(catalog => {
      catalog.write(session, target, none, record)
      catalog.write(session, source, record, none)
      catalog.finish(Set(), Set.of(catalog.deletions))  // The new name still needs the file.
    })
  })
}

test "sessions that an older build let add twins don't commit a new pair" {
  with_album(() => {
    (add, first, twin, spare) = each(
      ("create WHO", "jones", "JONES", "spare"),
      ("attach WHO smith card/ann.jpg --as", "smith/x.jpg", "smith/X.JPG", "smith/spare"),
    )

    other = each("ann", "bob")
    all_ok(["begin ann", "begin bob"])
    ok("{add.replace("WHO", other)} {first.trim_prefix("smith/")}")
    ok("{add.replace("WHO", "ann")} spare")
    rename_unchecked("ann", spare, twin)
    ok("commit bob")
    expect photos("commit ann") == clash(twin, first)
    all_ok(["remove ann {twin}", "commit ann", "show {first}"])
  })
}

// Commits a session that has only added to the album, as an older build would.
fn commit_unchecked(session: Name, album: Name) {
  edit_store(turn => {
    var merged = pages.view(turn, session, album)
    records.link_staged_files(edit merged, turn.catalog.history.head + 1)
    written = pages.write(turn, [album], merged)
    turn.change(catalog => catalog.commit(session, written))
  })
}

test "the pairs that a store has already can be changed, removed and put back" {
  with_album(() => {
    all_ok(["begin s", "attach s smith card/ann.jpg", "begin t", "create t spare"])
    rename_unchecked("s", "smith/ann.jpg", "smith/A.JPG")
    rename_unchecked("t", "spare", "SMITH")
    commit_unchecked("s", "smith")
    commit_unchecked("t", "SMITH")

    all_ok(["begin s", "replace s smith card/bob.jpg --as A.JPG", "remove s smith/a.jpg"])
    expect photos("attach s smith card/a.jpg --as a.JPG") == clash("smith/a.JPG", "smith/A.JPG")
    all_ok(["attach s smith card/ann.jpg --as a.jpg", "remove s SMITH", "create s SMITH"])
    all_ok(["attach s SMITH card/b.jpg --as B.JPG", "commit s"])
    expect files_in("studio/pictures")
      == ["SMITH/B.JPG", "smith/A.JPG", "smith/a.jpg", "smith/b.jpg"]
    expect contents_of("studio/pictures/smith/a.jpg") == "Ann's a"

    all_ok(["begin s", "remove s smith/a.jpg", "commit s", "begin s"])
    expect contents_of("studio/pictures/smith/A.JPG") == "Bob's a" and ok("recover") == ""
    expect photos("attach s smith card/a.jpg") == clash("smith/a.jpg", "smith/A.JPG")
  })
}
