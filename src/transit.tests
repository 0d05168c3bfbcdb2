// How a commit takes moved pictures to their new names in pictures/.
import server/scenarios { main_host, power_loss, write_file }
import ./studio {
  all_ok, chmod, contents_of, delete, edit_keeping_time, files_in, gallery, ok, photos, picture,
  save_over, with_album,
}

with scenarios

table Shape | names: Str                                        | a: Str        | b: Str {
  swap      | "smith/a.jpg smith/b.jpg smith/b.jpg smith/a.jpg" | "smith/b.jpg" | "smith/a.jpg"
  shift     | "smith/a.jpg smith/b.jpg smith/b.jpg smith/c.jpg" | "smith/b.jpg" | "smith/c.jpg"
  respell   | "smith/a.jpg smith/B.JPG smith/b.jpg smith/A.JPG" | "smith/B.JPG" | "smith/A.JPG"
  album     | "smith jones"                                     | "jones/a.jpg" | "jones/b.jpg"
  capitals  | "smith SMITH"                                     | "SMITH/a.jpg" | "SMITH/b.jpg"
}

// Ann has made a move of each shape in turn, on a disk that ignores case.
fn with_move(scene: fn(Shape)) {
  with_album(() => {
    main_host().edit_disk(disk => disk.ignores_case = true)
    shape = each(Shape.all)
    all_ok(["begin reader", "begin ann", "move ann {shape.names}"])
    scene(shape)
  })
}

fn Shape.expect_done(self) {
  expect gallery() == ["{@a}: first a", "{@b}: first b"].sorted()
  expect picture(@a) == "first a" and picture("smith/a.jpg -s reader") == "first a"
  expect files_in("studio/vault") == ["1", "2"] and files_in("studio/.moving") == []
}

test "whatever fails in a move's commit, the next command finishes it, and finds no tampering" {
  set_time_limit(120s)
  with_move(shape => {
    expect not simulate(() => photos("commit ann")).stderr.contains("tampering")
    if each(false, true) { power_loss() }
    ok("commit ann")
    power_loss()
    shape.expect_done()
    expect ok("recover") == ""
  })
}

test "whatever fails in a move's commit, a picture that's damaged before or after is restored" {
  set_time_limit(120s)
  with_move(shape => {
    is_early = each(true, false)
    if is_early { delete("studio/vault/1") }
    _ = simulate(() => photos("commit ann"))
    power_loss()
    if not is_early { delete("studio/vault/1") }
    expect photos("commit ann").exit_code == 0
    _ = photos("recover")
    shape.expect_done()
    expect ok("recover") == ""
  })
}

test "a swap is finished on a disk where a kill can leave a renamed file under both names" {
  set_time_limit(120s)
  with_album(() => {
    main_host().edit_disk(disk => disk.supports_new_renames = false)
    all_ok(["begin reader", "begin ann", "move ann {Shape.swap.names}"])
    _ = simulate(() => photos("commit ann"))
    all_ok(["commit ann", "recover"])
    Shape.swap.expect_done()
  })
}

test "moving pictures needs no room for a copy, even if they have the same bytes" {
  with_album(() => {
    large = "x".repeat(50_000)
    for name in ["a", "b"] { write_file("card/{name}.jpg", large) }
    all_ok(["begin s", "replace s smith card/a.jpg card/b.jpg", "commit s"])
    main_host().edit_disk(disk => disk.free_bytes = 20_000)
    main_host().edit_disk(disk => disk.ignores_case = each(false, true))
    shape = each(Shape.all)
    all_ok(["begin ann", "move ann {shape.names}", "commit ann"])
    expect gallery() == ["{shape.a}: {large}", "{shape.b}: {large}"].sorted()
    expect not main_host().edit_disk(disk => disk.is_folder("studio/.moving"))
    expect ok("recover") == ""
  })
}

// Ann has committed a move of smith/a.jpg to jones, but one of their folders couldn't be changed.
// The scene is given that folder's path.
fn with_stuck_move(album: Str, scene: fn(Str)) {
  with_album(() => {
    all_ok(["begin s", "create s jones", "attach s jones card/bob.jpg", "commit s"])
    all_ok(["begin reader", "begin ann", "move ann smith/a.jpg jones/a.jpg"])
    chmod("studio/pictures/{album}", 0o555)
    committed = photos("commit ann")
    expect committed.exit_code == 0 and committed.stderr.starts_with("photos: still pending: ")
    scene("studio/pictures/{album}")
  })
}

test "a move that's stuck keeps its last good copy, whatever is committed meanwhile" {
  with_stuck_move(each("smith", "jones"), locked => {
    (command, added) = each<(Str, List<Text>)>(
      ("set s jones title Vows", ["jones/a.jpg: first a"]),
      ("move s jones/a.jpg smith/a.jpg", ["smith/a.jpg: first a"]),
      ("move s jones/a.jpg jones/c.jpg", ["jones/c.jpg: first a"]),
      ("replace s jones card/ann.jpg --as a.jpg", ["jones/a.jpg: Ann's a"]),
      ("remove s jones/a.jpg", []),
    )

    for step in ["begin s", command, "commit s"] {
      delete("studio/vault/1")
      expect photos(step).exit_code == 0
    }

    chmod(locked, 0o755)
    ok("recover")
    expect gallery() == (added + ["jones/bob.jpg: Bob's a", "smith/b.jpg: first b"]).sorted()
    expect picture("smith/a.jpg -s reader") == "first a" and files_in("studio/.moving") == []
  })
}

test "a file that's edited or put in .moving is set aside" {
  with_stuck_move("jones", locked => {
    edit_keeping_time("studio/.moving/1", "first A")
    write_file("studio/.moving/notes", "mine")
    chmod(locked, 0o755)
    expect photos("recover").exit_code == 4
    expect contents_of("studio/pictures/jones/a.jpg") == "first a"
    expect files_in("studio/found") == ["1/.moving/1", "1/.moving/notes"]
  })
}

test "a new name gets the committed bytes, whatever has happened at the old one" {
  with_move(shape => {
    (path, is_deleted) = (each("pictures/smith/a.jpg", "pictures/smith"), each(false, true))
    if is_deleted { delete("studio/{path}") } else { save_over("studio/{path}", "first A") }
    warning = "photos: tampering: {path} wasn't the engine's; moved it to found/1/{path}\n"
    committed = photos("commit ann")
    expect committed.exit_code == 0 and committed.stderr == if is_deleted { "" } else { warning }
    expect is_deleted or contents_of("studio/found/1/{path}") == "first A"
    shape.expect_done()
  })
}

test "an outside file at a new name is set aside, and others are left alone" {
  with_album(() => {
    all_ok(["begin ann", "move ann smith jones"])
    for name in ["jones/a.jpg", "jones/notes", "smith/notes"] {
      write_file("studio/pictures/{name}", "mine")
    }

    expect photos("commit ann").exit_code == 0
    expect files_in("studio/found") == ["1/pictures/jones/a.jpg"]
    expect gallery()
      == ["jones/a.jpg: first a", "jones/b.jpg: first b", "jones/notes: mine", "smith/notes: mine"]
  })
}
