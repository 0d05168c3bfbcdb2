import sim
import server/scenarios { main_host, read_file_bytes, write_file }
import ./studio {
  all_ok, contents_of, cover, delete, edit_all_outside_vault, edit_in_place, edit_keeping_time,
  failure, files_in, ok, photos, picture, save_over, with_album,
}

with scenarios

test "pictures/ has the last commit's files, with or without hard links" {
  with_album(() => {
    has_links = each(true, false)
    main_host().edit_disk(disk => disk.supports_links = has_links)
    all_ok(["begin s", "replace s smith card/ann.jpg --as a.jpg", "remove s smith/b.jpg"])
    ok("attach s smith card/bob.jpg")
    expect files_in("studio/pictures") == ["smith/a.jpg", "smith/b.jpg"]
    expect contents_of(cover) == "first a"

    ok("commit s")
    expect files_in("studio/pictures") == ["smith/a.jpg", "smith/bob.jpg"]
    expect contents_of(cover) == "Ann's a"

    all_ok(["begin s", "remove s smith", "commit s"])
    expect files_in("studio") == ["catalog", "last-commit-3"]
    expect not main_host().edit_disk(disk => disk.is_folder("studio/pictures/smith"))
  })
}

test "a name that an outside file has can't be attached" {
  with_album(() => {
    write_file("studio/pictures/smith/ann.jpg", "dropped in")
    ok("begin s")
    expect photos("attach s smith card/ann.jpg")
      == failure(1, "an outside file is at pictures/smith/ann.jpg; move it away first")
  })
}

test "a commit sets aside an outside file that it would have destroyed" {
  with_album(() => {
    ok("begin s")
    ok(each("replace s smith card/ann.jpg --as a.jpg", "remove s smith/a.jpg"))
    if each(true, false) { save_over(cover, "first A") } else { edit_in_place(cover, "first A") }
    write_file("studio/found/1/pictures/smith/a.jpg", "an earlier find")

    outcome = photos("commit s")
    expect outcome.exit_code == 0
    expect outcome.stderr
      == "photos: tampering: pictures/smith/a.jpg wasn't the engine's; moved it to "
        + "found/2/pictures/smith/a.jpg\n"
    expect contents_of("studio/found/2/pictures/smith/a.jpg") == "first A"
  })
}

test "a file in place of an album's folder is set aside" {
  with_album(() => {
    all_ok(["begin s", "create s jones", "attach s jones card/a.jpg"])
    write_file("studio/pictures/jones", "in the way")
    expect photos("commit s").exit_code == 0
    expect contents_of("studio/found/1/pictures/jones") == "in the way"
    expect contents_of("studio/pictures/jones/a.jpg") == "first a"
  })
}

test "a name that can't be changed for now catches up with the last commit later" {
  with_album(() => {
    main_host().edit_disk(disk => disk.denied = [cover])
    for source in ["card/ann.jpg", "card/bob.jpg"] {
      for command in ["begin s", "replace s smith {source} --as a.jpg", "commit s"] {
        expect photos(command).exit_code == 0
      }
    }

    main_host().edit_disk(disk => disk.denied = [])
    expect picture("smith/a.jpg") == "Bob's a" and contents_of(cover) == "first a"
    ok("begin s")
    expect contents_of(cover) == "Bob's a"
  })
}

test "a commit doesn't destroy the last good copy of a picture that an older session sees" {
  with_album(() => {
    main_host().edit_disk(disk => disk.supports_links = each(true, false))
    all_ok(["begin reader", "begin ann"])
    ok(
      each(
        "replace ann smith card/ann.jpg --as a.jpg",
        "remove ann smith/a.jpg",
        "remove ann smith",
      )
    )
    is_saved_over = each(false, true)
    if is_saved_over { save_over("studio/vault/1", "first A") } else { delete("studio/vault/1") }

    committed = photos("commit ann")
    recovered = photos("recover")
    expect picture("smith/a.jpg -s reader") == "first a"
    expect committed.exit_code == 0
    expect committed.stderr.ends_with("tampering: vault/1 was changed or removed; restored it\n")
    expect recovered.exit_code == if is_saved_over { 4 } else { 0 }
    if is_saved_over { expect contents_of("studio/found/1/vault/1") == "first A" }
  })
}

test "a commit rescues what an older session sees when the whole vault is gone" {
  with_album(() => {
    all_ok(["begin reader", "begin ann", "remove ann smith"])
    delete("studio/vault")
    expect photos("commit ann").exit_code == 0
    expect ok("recover") == "" and files_in("studio/pictures") == []
    expect picture("smith/a.jpg -s reader") == "first a"
    expect picture("smith/b.jpg -s reader") == "first b"
  })
}

// Ann has committed a new cover, which is vault/3, but its rename is still pending.
fn with_pending_cover(scene: fn()) {
  with_album(() => {
    all_ok(["begin ann", "replace ann smith card/ann.jpg --as a.jpg"])
    main_host().edit_disk(disk => disk.denied = [cover])
    expect photos("commit ann").exit_code == 0
    main_host().edit_disk(disk => disk.denied = [])
    scene()
  })
}

test "a pending rename doesn't publish a file that was changed in the vault" {
  with_pending_cover(() => {
    match each(0..3) {
      0 => save_over("studio/vault/3", "Ann's A")
      1 => edit_keeping_time("studio/vault/3", "Ann's A")
      else => delete("studio/vault/3")
    }

    expect photos("begin s").stderr
      == "photos: tampering: vault/3, a version of smith/a.jpg, was changed or removed\n"
    expect contents_of(cover) == "first a"
    expect photos("recover").exit_code == 4
  })
}

test "a rename that's repeated doesn't put a changed file over the last good copy" {
  with_pending_cover(() => {
    // This is how a crash leaves it, if the rename is done but is still on the list.
    save_over(cover, "Ann's a")
    if each(true, false) {
      save_over("studio/vault/3", "Ann's A")
    } else {
      delete("studio/vault/3")
    }

    recovered = photos("recover")
    expect contents_of(cover) == "Ann's a" and picture("smith/a.jpg") == "Ann's a"
    expect recovered.stdout.contains("tampering: vault/3 was changed or removed; restored it\n")
  })
}

test "a commit doesn't destroy an outside edit that kept the picture's size and time" {
  with_album(() => {
    all_ok(["begin ann", "replace ann smith card/ann.jpg --as a.jpg"])
    edit_keeping_time(cover, "first A")
    expect photos("commit ann").exit_code == 0
    expect contents_of("studio/found/1/pictures/smith/a.jpg") == "first A"
    expect photos("recover").exit_code == 4
  })
}

test "recovery doesn't say that it finished a rename whose file was lost" {
  with_pending_cover(() => {
    delete("studio/vault/3")
    expect not photos("recover").stdout.contains("finished: updated")
  })
}

test "recovery says that it updated a name just when that has the committed picture" {
  with_pending_cover(() => {
    for path in ["studio/vault/3", cover] {
      match each(0..4) {
        0 => delete(path)
        1 => save_over(path, "outside")
        2 => save_over(path, "Ann's a")
        else => {}
      }
    }

    is_reported = photos("recover").stdout.contains("finished: updated pictures/smith/a.jpg")
    expect is_reported == (contents_of(cover) == "Ann's a")
  })
}

type Mishap = nothing | lost_pictures | lost_vault_file | edited_vault_file | older_catalog

test "after any repair, no edit in pictures/ or found/ changes what a session reads" {
  with_album(() => {
    all_ok(["begin reader", "begin ann", "replace ann smith card/ann.jpg --as a.jpg"])
    match each(Mishap.all) {
      :nothing => {}
      :lost_pictures => delete("studio/pictures")
      :lost_vault_file => delete("studio/vault/1")
      :edited_vault_file => edit_in_place("studio/vault/1", "first A")
      :older_catalog => {
        older = read_file_bytes("studio/catalog") else panic("no catalog")
        all_ok(["begin s", "create s jones", "commit s"])
        write_file("studio/catalog", older)
      }
    }

    commits = each(false, true) and photos("commit ann").exit_code == 0
    _ = photos("recover")
    edit_all_outside_vault()
    expect picture("smith/a.jpg -s reader") == "first a" and picture("smith/b.jpg") == "first b"
    expect picture(if commits { "smith/a.jpg" } else { "smith/a.jpg -s ann" }) == "Ann's a"
  })
}

test "a full disk leaves no part of a picture in pictures/, and gets its space back" {
  with_album(() => {
    large = "x".repeat(50_000)
    write_file("card/large.jpg", large)
    all_ok(["begin ann", "replace ann smith card/large.jpg --as a.jpg"])
    main_host().edit_disk(disk => disk.free_bytes = 20_000)
    committed = photos("commit ann")
    expect committed.exit_code == 0 and committed.stderr.starts_with("photos: still pending: ")
    expect files_in("studio").join(" ")
      == "catalog last-commit-2 pictures/smith/a.jpg pictures/smith/b.jpg records/2 vault/2 vault/3"
    expect photos("recover").exit_code == 5 and files_in("studio/vault") == ["2", "3"]
    expect contents_of(cover) == "first a"

    main_host().edit_disk(disk => disk.free_bytes = 200_000)
    expect picture("smith/a.jpg") == large
    expect ok("recover") == "finished: updated pictures/smith/a.jpg\n"
    expect contents_of(cover) == large
  })
}

// At how many of the file operations of a pending removal an outside save is lost.
fn unguarded_moments(size: Size) -> Int {
  var lost = 0, operation = 1
  write_file("card/large.jpg", "x".repeat(size))
  loop {
    all_ok(["begin s", "replace s smith card/large.jpg --as a.jpg", "commit s"])
    all_ok(["begin s", "remove s smith/a.jpg"])
    main_host().edit_disk(disk => disk.denied = [cover])
    expect photos("commit s").exit_code == 0
    main_host().edit_disk(disk => disk.denied = [])

    (_, saved) = sim.pause_at_file_operation(
      operation,
      1s,
      () => photos("begin s"),
      _ => save_over(cover, "outside"),
    )

    is_kept = contents_of(cover) == "outside" or files_in("studio/found") != []
    for path in [cover, "studio/found"] { delete(path) }
    all_ok(["attach s smith card/a.jpg", "commit s"])
    if saved is none { return lost }
    if not is_kept { lost += 1 }
    operation += 1
  }
}

test "a save isn't lost for coming while a picture is read, however long that takes" {
  set_time_limit(120s)
  with_album(() => { expect unguarded_moments(300_000) == unguarded_moments(1) })
}
