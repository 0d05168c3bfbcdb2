import server/scenarios { write_file }
import ./studio {
  all_ok, chmod, end_stall, failure, files_in, gallery, ok, photos, picture, start_stalled,
  with_album, with_empty_store, with_two_albums,
}

with scenarios

test "a session renumbers what it has attached, and corrects the album's name" {
  with_empty_store(() => {
    write_file("1.jpg", "vows")
    write_file("2.jpg", "rings")
    all_ok(["begin ann", "create ann smyth", "attach ann smyth 1.jpg 2.jpg"])
    expect ok("move ann smyth/1.jpg smyth/2.jpg smyth/2.jpg smyth/3.jpg") == ""
    expect photos("move ann smyth/2.jpg smyth/3.JPG")
      == failure(1, "smyth/3.JPG differs only in case from smyth/3.jpg")
    expect ok("move ann smyth smith") == ""
    expect ok("show smith -s ann")
      == [
        `{"record":"smith","fields":{}}` + "\n",
        `{"record":"smith/2.jpg","fields":{},"size":4,"sha256":`
          + `"0c8859f537ec2f258c19bb3318122e0e6fdc1f5ea5a91dbd4f8eabd9395f23fe"}`
          + "\n",
        `{"record":"smith/3.jpg","fields":{},"size":5,"sha256":`
          + `"9047bdbd45f671c83a5bb85993c8a0996182c9839eaea0eb4186c3fe470e80b7"}`
          + "\n",
      ].join("")

    ok("commit ann")
    expect gallery() == ["smith/2.jpg: vows", "smith/3.jpg: rings"]
  })
}

test "records keep their fields, and nobody else notices a move before its commit" {
  with_album(() => {
    all_ok(["begin s", "set s smith title Vows", "set s smith/a.jpg caption Rings", "commit s"])
    (records, files) = (ok("show smith"), gallery())
    all_ok(["begin ann", "move ann smith jones", "move ann jones/a.jpg jones/A.JPG"])
    expect ok("list -s ann") == "jones\n" and ok("show smith") == records and gallery() == files
    ok("commit ann")
    expect ok("show jones") == records.replace("smith", "jones").replace("a.jpg", "A.JPG")
  })
}

test "a moved version is in the vault once, for just as long as anyone sees it under any name" {
  with_album(() => {
    all_ok(["begin oldest", "begin s", "move s smith jones", "commit s"])
    all_ok(["begin newer", "begin s", "move s jones/a.jpg jones/c.jpg", "commit s"])
    ok("export oldest smith -o album")
    expect files_in("album/pictures") == ["a.jpg", "b.jpg"]
    all_ok(["begin s", "move s jones/c.jpg jones/d.jpg", "remove s jones/d.jpg", "commit s"])

    (first, last, name) = each(("oldest", "newer", "jones"), ("newer", "oldest", "smith"))
    ok("abort {first}")
    expect picture("{name}/a.jpg -s {last}") == "first a" and files_in("studio/vault") == ["1", "2"]
    ok("abort {last}")
    expect files_in("studio/vault") == ["2"] and ok("recover") == ""
  })
}

test "a move opens no picture" {
  with_album(() => {
    for path in ["studio/vault/1", "studio/pictures/smith/a.jpg"] { chmod(path, 0) }
    all_ok(["begin ann", "move ann smith/a.jpg smith/c.jpg", "move ann smith jones"])
  })
}

test "a move needs whole pairs of one kind" {
  with_album(() => {
    ok("begin ann")
    names = each("", "smith", "smith a b", "smith/a.jpg jones", "smith a smith/a.jpg smith/c.jpg")
    expect photos("move ann {names}").exit_code == 2
  })
}

test "a move that's refused names the record, and changes nothing" {
  with_album(() => {
    all_ok(["begin ann", "begin bob", "create bob jones", "attach bob smith card/bob.jpg"])
    all_ok(["begin cy", "create cy young", "commit cy", "create ann spare"])
    for name in ["smith/mine", "other/b.jpg"] { write_file("studio/pictures/{name}", "mine") }
    (names, message) = each(
      ("smith/a.jpg smith/x smith/x smith/y", "there's no record smith/x"),
      ("smith/x smith/x", "there's no record smith/x"),
      ("young older", "there's no record young"),
      ("smith/a.jpg young/a.jpg", "there's no record young"),
      ("smith x smith y", "smith would be moved twice"),
      ("smith x spare x", "two records would be moved to x"),
      ("smith smith spare smith", "two records would be moved to smith"),
      ("smith/a.jpg smith/b.jpg", "smith/b.jpg already exists"),
      ("smith spare", "spare already exists"),
      ("smith x spare X", "X differs only in case from x"),
      ("smith smith spare SMITH", "SMITH differs only in case from smith"),
      ("smith jones", "the name jones is reserved by session bob"),
      ("smith/a.jpg smith/BOB.jpg", "smith/BOB.jpg differs only in case from smith/bob.jpg"),
      ("smith young", "another session has added young since this one began"),
      ("smith/a.jpg smith/mine", "an outside file is at pictures/smith/mine; move it away first"),
      ("smith other", "an outside file is at pictures/other/b.jpg; move it away first"),
      ("smith/a.jpg smith/.partial-tree-of-x", ".partial-tree-of-x can't be a picture's name"),
    )

    before = ok("list -s ann") + ok("show smith -s ann")
    expect photos("move ann {names}") == failure(1, message)
    expect ok("list -s ann") + ok("show smith -s ann") == before
  })
}

test "a new name is reserved until the record moves on" {
  with_album(() => {
    all_ok(["begin ann", "begin bob", "move ann smith/a.jpg smith/bob.jpg"])
    expect photos("attach bob smith card/bob.jpg")
      == failure(1, "the name smith/bob.jpg is reserved by session ann")
    all_ok(["move ann smith/bob.jpg smith/c.jpg", "attach bob smith card/bob.jpg"])
  })
}

// Commits Ann's session and Bob's, in either order. Returns the second one's exit code.
fn commit_both() -> Int {
  (first, second) = each(("ann", "bob"), ("bob", "ann"))
  ok("commit {first}")
  photos("commit {second}").exit_code
}

test "a move conflicts with any other change to its record, unless it's to the same name" {
  with_album(() => {
    (names, exit_code) = each(
      ("smith/a.jpg smith/c.jpg", 3),
      ("smith jones", 3),
      ("smith/a.jpg smith/a.jpg smith/b.jpg smith/c.jpg", 0),
      ("smith smith", 0),
    )

    all_ok(["begin ann", "begin bob", "move ann {names}"])
    ok(
      each(
        "set bob smith/a.jpg caption Vows",
        "replace bob smith card/bob.jpg --as a.jpg",
        "remove bob smith/a.jpg",
        "move bob smith/a.jpg smith/d.jpg",
      )
    )

    expect commit_both() == exit_code
  })
}

test "moving an album conflicts with adding to it, whatever has its name by then" {
  with_two_albums(() => {
    all_ok(["begin ann", "begin bob"])
    commands = each<List<Text>>(
      ["move ann smith young"],
      ["move ann smith young", "create ann smith"],
      ["move ann smith young", "move ann young smith"],
      ["move ann smith jones jones smith"],
      ["remove ann smith", "move ann jones smith"],
    )

    all_ok(commands)
    all_ok(["create bob spare", "attach bob spare card/bob.jpg"])
    ok(each("attach bob smith card/bob.jpg", "move bob spare/bob.jpg smith/bob.jpg"))
    expect commit_both() == 3 and ok("recover") == ""
  })
}

test "a picture doesn't go into an album that a later commit has made under a moved one's name" {
  with_two_albums(() => {
    all_ok(["begin ann", "begin bob"])
    (command, exit_code) = each(("move ann smith young", 3), ("remove ann smith", 0))
    all_ok([command, "commit ann", "begin s", "create s smith", "commit s"])
    all_ok(["begin s", "attach s smith card/ann.jpg", "commit s", "attach bob smith card/bob.jpg"])
    expect photos("commit bob").exit_code == exit_code
  })
}

test "a move doesn't conflict with adding to an album that it leaves in place" {
  with_two_albums(() => {
    all_ok(["begin ann", "begin bob"])
    all_ok(["move ann jones/c.jpg jones/d.jpg", "move ann smith spare", "move ann spare young"])
    all_ok(["create bob spare", "attach bob spare card/bob.jpg", "attach bob jones card/bob.jpg"])
    ok("move ann jones jones")
    expect commit_both() == 0
  })
}

test "an older session can make an album under a name that moves have since used and left" {
  with_two_albums(() => {
    all_ok(["begin ann", "begin bob"])
    all_ok(["move ann smith spare", "commit ann", "begin s", "move s spare young", "commit s"])
    all_ok(["create bob spare", "attach bob spare card/bob.jpg", "commit bob"])
  })
}

test "a file that's being copied doesn't go to another record that has taken its target's name" {
  with_two_albums(() => {
    all_ok(["begin ann", "begin bob"])
    (attach, retouch) =
      ("attach ann smith card/ann.jpg", "replace ann smith card/ann.jpg --as a.jpg")
    (command, names, moved) = each<(Str, Str, Str?)>(
      (attach, "smith jones jones smith", some("smith")),
      (retouch, "smith/a.jpg smith/b.jpg smith/b.jpg smith/a.jpg", some("smith/a.jpg")),
      (retouch, "smith/b.jpg jones/c.jpg jones/c.jpg smith/b.jpg", none),
    )

    ok("move ann {names}")
    copier = start_stalled(command, at: "card")
    ok("move ann {names}")
    end_stall()
    expect copier.wait_for_exit(10s) == if moved is none { 0 } else { 1 }
    if moved is some(name) {
      expect copier.stderr() == "photos: this session moved {name} during the copy\n"
      expect files_in("studio/vault") == ["1", "2", "3"]
    }
  })
}
