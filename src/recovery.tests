import sim
import server/scenarios { CommandResult, main_host, write_file }
import ./studio {
  all_ok, chmod, contents_of, cover, delete, edit_in_place, edit_keeping_time, end_stall, files_in,
  is_read_only, make_link, move_behind_link, ok, photos, picture, save_over, start_stalled,
  with_album, with_two_albums,
}

with scenarios

fn tampering(lines: [Str]) -> CommandResult {
  CommandResult { exit_code: 4, stdout: lines.map(line => "tampering: {line}\n").join("") }
}

test "open sessions and the files that are kept for them aren't tampering" {
  with_album(() => {
    all_ok(["begin reader", "begin ann", "remove ann smith/a.jpg", "commit ann"])
    all_ok(["begin bob", "attach bob smith card/bob.jpg"])
    expect ok("recover") == ""
    expect ok("recover --abort-sessions") == """
      canceled: session bob
      canceled: session reader
      finished: deleted vault/3
      finished: deleted records/1
      finished: deleted vault/1

      """
    expect files_in("studio/vault") == ["2"]
  })
}

test "recovery finishes the actions that a commit left, and says so while it can't" {
  with_album(() => {
    all_ok(["begin ann", "replace ann smith card/ann.jpg --as a.jpg"])
    main_host().edit_disk(disk => disk.denied = ["studio/pictures/smith/a.jpg"])
    expect photos("commit ann").exit_code == 0
    expect photos("recover") == CommandResult {
      exit_code: 5,
      stdout: "still pending: studio/pictures/smith/a.jpg: access is denied\n",
    }

    main_host().edit_disk(disk => disk.denied = [])
    expect ok("recover") == "finished: updated pictures/smith/a.jpg\n"
    expect contents_of("studio/pictures/smith/a.jpg") == "Ann's a"
  })
}

test "recovery discards the pages of a commit that never happened" {
  with_album(() => {
    write_file("studio/records/2", "one album")
    write_file("studio/records/3", "another")
    all_ok(["begin s", "remove s smith", "commit s"])
    expect ok("recover")
      == "canceled: the unfinished file records/3\ncanceled: the unfinished file records/2\n"
  })
}

test "files that the engine didn't make are reported, and left where they are" {
  with_album(() => {
    strays = ["pictures/jones/x.jpg", "pictures/smith/x.jpg", "records/x", "vault/9"]
    for path in strays { write_file("studio/{path}", "mine") }
    expect photos("recover") == tampering([
      "pictures/jones isn't the engine's; left it there",
      "pictures/smith/x.jpg isn't the engine's; left it there",
      "records/x isn't the engine's; left it there",
      "vault/9 isn't the engine's; left it there",
    ])
    for path in strays { expect contents_of("studio/{path}") == "mine" }
  })
}

test "a damaged page is reported, and other albums still work" {
  with_album(() => {
    is_removed = each(true, false)
    if is_removed { delete("studio/records/1") } else { edit_in_place("studio/records/1", "x") }
    damage = "records/1 was {if is_removed { "removed" } else { "changed" }} outside the engine"
    expect photos("recover") == tampering([damage])
    expect photos("show smith").exit_code == 4
    all_ok(["begin s", "create s jones", "commit s"])
  })
}

test "pictures that were deleted outside are reported and put back" {
  with_album(() => {
    delete(each("studio/pictures", "studio/pictures/smith"))
    expect picture("smith/a.jpg") == "first a"
    expect photos(each("recover", "recover --quick")) == tampering([
      "pictures/smith/a.jpg was changed or removed; restored it",
      "pictures/smith/b.jpg was changed or removed; restored it",
    ])
    expect contents_of(cover) == "first a" and ok("recover") == ""
  })
}

test "a file that was saved over a picture is kept, and reported until someone deals with it" {
  with_album(() => {
    save_over(cover, "first A")
    found = "found/1/pictures/smith/a.jpg"
    expect photos(each("recover", "recover --quick")) == tampering([
      "pictures/smith/a.jpg wasn't the engine's; moved it to {found}",
      "pictures/smith/a.jpg was changed or removed; restored it",
    ])
    expect contents_of(cover) == "first a" and contents_of("studio/{found}") == "first A"
    expect photos("recover") == tampering(["{found} was set aside earlier; move or delete it"])
    delete("studio/found")
    ok("recover")
  })
}

test "an edit in place in pictures/ doesn't cost the committed picture" {
  with_album(() => {
    ok("begin print")
    edit_in_place(cover, "retouched")
    expect picture("smith/a.jpg") == "first a"
    ok("export print smith -o album")
    expect contents_of("album/pictures/a.jpg") == "first a"

    found = "found/1/pictures/smith/a.jpg"
    expect photos(each("recover", "recover --quick")) == tampering([
      "pictures/smith/a.jpg wasn't the engine's; moved it to {found}",
      "pictures/smith/a.jpg was changed or removed; restored it",
    ])
    expect contents_of(cover) == "first a" and contents_of("studio/{found}") == "retouched"
  })
}

test "a file that's gone from the vault is restored from pictures/" {
  with_album(() => {
    if each(true, false) { delete("studio/vault") } else { save_over("studio/vault/1", "other") }
    expect photos("recover").stdout.contains("vault/1 was changed or removed; restored it")
    expect picture("smith/a.jpg") == "first a" and picture("smith/b.jpg") == "first b"
  })
}

test "a picture that was edited in place in the vault is restored from pictures/" {
  with_album(() => {
    edit_in_place("studio/vault/1", "first A")
    expect photos(each("recover", "recover --quick")) == tampering([
      "vault/1 wasn't the engine's; moved it to found/1/vault/1",
      "vault/1 was changed or removed; restored it",
    ])
    expect picture("smith/a.jpg") == "first a" and is_read_only("studio/vault/1")
  })
}

test "a quick recovery trusts the size and time of either copy, even a restored one" {
  with_album(() => {
    path = each(cover, "studio/vault/1")
    for _ in 0..2 {
      expect is_read_only(path)
      edit_keeping_time(path, "first A")
      expect ok("recover --quick") == ""
      expect photos("recover").exit_code == 4 and contents_of(path) == "first a"
      delete("studio/found")
    }
  })
}

test "a picture with both copies edited is reported, and replacing it adopts the edit" {
  with_album(() => {
    for path in [cover, "studio/vault/1"] { edit_in_place(path, "first A") }
    expect photos(each("recover", "recover --quick"))
      == tampering(["vault/1, a version of smith/a.jpg, was changed or removed"])
    all_ok(["begin s", "replace s smith {cover}", "commit s"])
    expect picture("smith/a.jpg") == "first A" and ok("recover") == ""
  })
}

test "old and staged versions are checked too" {
  with_album(() => {
    all_ok(["begin reader", "begin ann", "remove ann smith/a.jpg", "commit ann"])
    all_ok(["begin bob", "attach bob smith card/bob.jpg"])
    delete("studio/vault/1")
    edit_in_place("studio/vault/3", "Bob's A")
    expect photos("recover") == tampering([
      "vault/1, a version of smith/a.jpg, was changed or removed",
      "vault/3, a version of smith/bob.jpg, was changed or removed",
    ])
  })
}

test "a commit during a recovery isn't taken for tampering" {
  with_album(() => {
    all_ok(["begin ann", "replace ann smith card/ann.jpg --as a.jpg", "remove ann smith/b.jpg"])
    operation = each(1..=250)
    (_, committed) = sim.pause_at_file_operation(
      operation,
      1s,
      () => { expect ok("recover") == "" },
      _ => ok("commit ann"),
    )

    if operation == 250 { expect committed is none }  // So the pauses reached the recovery's end.
  })
}

test "recovery leaves a living copy and its session alone, and cancels one that has died" {
  with_album(() => {
    ok("begin ann")
    copier = start_stalled("attach ann smith card/ann.jpg card/bob.jpg", at: "card")
    expect ok("recover --abort-sessions") == ""

    is_killed = each(false, true)
    if is_killed { copier.signal(:kill) }
    end_stall()
    expect copier.wait_for_exit(10s) == if is_killed { 137 } else { 0 }
    expect ok("recover")
      == if is_killed { "canceled: an interrupted copy for session ann\n" } else { "" }
    expect files_in("studio/vault").join(" ") == if is_killed { "1 2" } else { "1 2 3 4" }
  })
}

test "a link in place of a folder of pictures is set aside, and what it leads to isn't touched" {
  with_album(() => {
    all_ok(["begin ann", "replace ann smith card/ann.jpg --as a.jpg"])
    move_behind_link("studio/pictures/smith", "mine", "../../mine")
    commits = each(false, true)
    if commits { expect photos("commit ann").exit_code == 0 }

    expect photos("recover").exit_code == 4
    expect contents_of(cover) == if commits { "Ann's a" } else { "first a" }
    expect files_in("studio/pictures") == ["smith/a.jpg", "smith/b.jpg"]
    expect files_in("mine") == ["a.jpg", "b.jpg"] and contents_of("mine/a.jpg") == "first a"
  })
}

test "a link or a folder in place of a file in the vault isn't read, and the file is restored" {
  with_album(() => {
    if each(false, true) {
      move_behind_link("studio/vault/1", "mine", "../../mine")
    } else {
      delete("studio/vault/1")
      write_file("studio/vault/1/mine", "mine")
    }

    expect photos("get smith/a.jpg -o got").exit_code == 4
    expect photos("recover") == tampering([
      "vault/1 wasn't the engine's; moved it to found/1/vault/1",
      "vault/1 was changed or removed; restored it",
    ])
    expect picture("smith/a.jpg") == "first a"
  })
}

test "an outside file where found/ needs a folder is passed over" {
  with_album(() => {
    write_file("studio/found/1/pictures", "an earlier find")
    save_over(cover, "outside")
    expect photos("recover").exit_code == 4
    expect contents_of("studio/found/1/pictures") == "an earlier find"
    expect contents_of("studio/found/2/pictures/smith/a.jpg") == "outside"
  })
}

test "a page that can't be read doesn't stop a recovery, or cost its report" {
  with_album(() => {
    all_ok(["begin s", "create s jones", "commit s", "begin ann"])
    delete(cover)
    main_host().edit_disk(disk => disk.denied = ["studio/records/2"])
    expect photos("recover --abort-sessions") == CommandResult {
      exit_code: 4,
      stdout: """
        canceled: session ann
        not checked: studio/records/2: access is denied
        tampering: pictures/smith/a.jpg was changed or removed; restored it

        """,
    }
  })
}

test "a folder where the next page goes is set aside, so that commits can go on" {
  with_album(() => {
    write_file("studio/records/2/mine", "mine")
    expect photos("recover")
      == tampering(["records/2 wasn't the engine's; moved it to found/1/records/2"])
    all_ok(["begin s", "create s jones", "commit s"])
  })
}

// Each kind of name that a store uses. Without one that's vital, the album smith can't be used.
table Place   | path: Str              | is_folder: Bool | is_vital: Bool {
  catalog     | "catalog"              | false           | true
  unfinished  | ".partial-tree-of-x"   | false           | false
  records     | "records"              | true            | true
  page        | "records/1"            | false           | true
  next_page   | "records/3"            | false           | false
  vault       | "vault"                | true            | false
  current     | "vault/1"              | false           | false
  staged      | "vault/3"              | false           | false
  scratch     | "vault/link"           | false           | false
  pictures    | "pictures"             | true            | false
  album       | "pictures/smith"       | true            | false
  empty_album | "pictures/jones"       | true            | false
  picture     | "pictures/smith/a.jpg" | false           | false
  transit     | ".moving"              | true            | false
  gate        | ".turns"               | true            | false
  queue       | ".turns/writers"       | true            | false
  found       | "found"                | true            | false
}

test "the wrong kind of thing at any of a store's names is reported, kept and got past" {
  with_album(() => {
    all_ok(["begin s", "create s jones", "commit s", "begin ann", "attach ann smith card/ann.jpg"])
    (place, is_link) = (each(Place.all), each(false, true))
    path = "studio/{place.path}"
    planted = if is_link or place.is_folder { Text(place.path) } else { "{place.path}/mine" }
    delete(path)
    if is_link { make_link(path, "/here/card") } else { write_file("studio/{planted}", "mine") }

    expect photos("recover --abort-sessions").exit_code == 4
    expect files_in("studio").has(planted) or files_in("studio").has("found/1/{planted}")
    if place.is_vital { return }
    all_ok(["begin s", "replace s smith card/bob.jpg --as b.jpg", "commit s"])
    expect picture("smith/a.jpg") == "first a" and contents_of(cover) == "first a"
    expect contents_of("studio/pictures/smith/b.jpg") == "Bob's a"
  })
}

test "an album's folder that can't be listed doesn't keep another's picture from being restored" {
  with_two_albums(() => {
    delete("studio/vault/1")
    chmod("studio/pictures/jones", 0)
    unchecked = "not checked: studio/pictures/jones: access is denied\n"
    expect photos("recover") == CommandResult {
      exit_code: 4,
      stdout: unchecked + "tampering: vault/1 was changed or removed; restored it\n",
    }

    expect picture("smith/a.jpg") == "first a"
    expect photos("recover") == CommandResult { exit_code: 5, stdout: unchecked }
  })
}

test "whichever folders can't be listed, each gets a line, and all else is checked and restored" {
  with_two_albums(() => {
    for path in ["found/1/pictures/x", "found/2/vault/y", "found/3/z", "pictures/smith/stray"] {
      write_file("studio/{path}", "mine")
    }

    delete("studio/vault/1")
    save_over("studio/pictures/smith/b.jpg", "outside")
    has_bad_page = each(false, true)
    if has_bad_page { edit_in_place("studio/records/2", "x") }
    barred = each(
      "pictures/jones",
      "found/1",
      "found/1/pictures",
      "found/2/vault",
      "found/1 found/2/vault pictures/jones",
    )
      .words()
      .list()

    mode = each(0, 0o100, 0o300, none)
    for folder in barred {
      if mode is some(bits) {
        chmod("studio/{folder}", u16(bits))
      } else {
        main_host().edit_disk(disk => disk.denied.push("studio/{folder}"))
      }
    }

    report = photos(each("recover", "recover --quick"))
    expect report.stdout.lines().filter(line => not line.starts_with("tampering: ")).join("\n")
      == barred.map(folder => "not checked: studio/{folder}: access is denied").join("\n")
    expect report.exit_code == 4 and report.stdout.contains("found/3/z was set aside earlier")
    expect report.stdout.contains("pictures/smith/stray isn't the engine's") == not has_bad_page
    expect picture("smith/a.jpg") == "first a"
    expect contents_of("studio/pictures/smith/b.jpg") == "first b"
  })
}

test "pictures/ or found/ may be what can't be listed, and that alone isn't tampering" {
  with_two_albums(() => {
    write_file("studio/found/x", "mine")
    folder = each("pictures", "found")
    if folder == "pictures" { delete("studio/found") }
    chmod("studio/{folder}", 0)
    expect photos("recover")
      == CommandResult { exit_code: 5, stdout: "not checked: studio/{folder}: access is denied\n" }
  })
}

test "damage in the vault is reported even if the other copy's folder can't be read" {
  with_two_albums(() => {
    delete("studio/vault/3")
    chmod("studio/pictures/jones", 0)
    report = photos("recover")
    expect report.exit_code == 4
    expect report.stdout.contains("vault/3 was changed or removed; couldn't restore it")
  })
}
