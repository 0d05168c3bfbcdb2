import server/scenarios { main_host, write_file }
import ./catalog
import ./studio {
  all_ok, failure, files_in, gallery, ok, photos, picture, save_over, with_album, with_empty_store,
  with_two_albums,
}

with scenarios

test "a retouch of two pictures commits the one that nobody has rated meanwhile" {
  with_empty_store(() => {
    write_file("1.jpg", "vows")
    write_file("2.jpg", "rings")
    all_ok(["begin ann", "create ann smyth", "attach ann smyth 1.jpg 2.jpg"])
    all_ok(["move ann smyth/1.jpg smyth/2.jpg smyth/2.jpg smyth/3.jpg", "move ann smyth smith"])
    expect ok("commit ann --skip-conflicts") == "committed 1\n"
    for name in ["ann", "bob"] { expect ok("begin {name}") == "began at commit 1\n" }

    write_file("2.jpg", "vows, retouched")
    write_file("3.jpg", "rings, retouched")
    all_ok(["replace ann smith 2.jpg 3.jpg", "set bob smith/2.jpg stars 5"])
    expect ok("commit bob") == "committed 2\n"
    expect ok("commit ann --skip-conflicts") == "skipped smith/2.jpg\ncommitted 3\n"
    expect ok("show smith")
      == [
        `{"record":"smith","fields":{}}` + "\n",
        `{"record":"smith/2.jpg","fields":{"stars":"5"},"size":4,"sha256":`
          + `"0c8859f537ec2f258c19bb3318122e0e6fdc1f5ea5a91dbd4f8eabd9395f23fe"}`
          + "\n",
        `{"record":"smith/3.jpg","fields":{},"size":16,"sha256":`
          + `"f520852b1fac7fb52f6d8341f78c448ea0be978fb496f4ec2135aa3e306710b4"}`
          + "\n",
      ].join("")

    expect gallery() == ["smith/2.jpg: vows", "smith/3.jpg: rings, retouched"]
    expect files_in("studio/vault") == ["1", "4"]
  })
}

// Ann and Bob begin together, and run their commands. Bob commits.
fn overlap(anns: [Text], bobs: [Text]) {
  all_ok(["begin ann", "begin bob"] + anns + bobs + ["commit bob"])
}

// Commits the rest of Ann's session, which has to leave no file over. Returns the skipped names.
fn skipped_names() -> Text {
  printed = ok("commit ann --skip-conflicts")
  expect files_in("studio/vault").size == gallery().size and ok("recover") == ""
  printed.lines().filter_map(line => line.strip_prefix("skipped ")).join(" ")
}

test "a skipped record stays as the other session left it, and skipping all makes no commit" {
  with_album(() => {
    anns =
      each("set ann smith/a.jpg note A", "replace ann smith card/a.jpg", "remove ann smith/a.jpg")
    bobs =
      each("set bob smith/a.jpg stars 5", "replace bob smith card/a.jpg", "remove bob smith/a.jpg")
    overlap([anns], [bobs])

    before = (ok("show smith"), gallery())
    expect skipped_names() == "smith/a.jpg" and ok("status") == "last commit: 2\n"
    expect ok("commit ann") == "skipped smith/a.jpg\ncommitted 2\n"
    expect (ok("show smith"), gallery()) == before
  })
}

test "a clash on an album's fields doesn't hold back its pictures" {
  with_album(() => {
    overlap(
      ["set ann smith note A", "remove ann smith/a.jpg", "attach ann smith card/ann.jpg"],
      ["set bob smith title B"],
    )

    expect skipped_names() == "smith"
    expect ok("show smith").lines()[0] == `{"record":"smith","fields":{"title":"B"}}`
    expect gallery() == ["smith/ann.jpg: Ann's a", "smith/b.jpg: first b"]
  })
}

test "a picture that was added to an album that has gone or been moved is skipped" {
  with_album(() => {
    (more, names) =
      each(("status", "smith/ann.jpg"), ("set ann smith note A", "smith smith/ann.jpg"))
    overlap(
      ["attach ann smith card/ann.jpg", "create ann young", more],
      each<List<Text>>(
        ["remove bob smith"],
        ["move bob smith jones"],
        ["move bob smith jones", "create bob smith"],
      ),
    )

    before = gallery()
    expect skipped_names() == names and gallery() == before and ok("list").ends_with("young\n")
  })
}

test "a removed album stays, with only the pictures that another session changed or added" {
  with_album(() => {
    (bobs, names, albums, left) = each(
      ("set bob smith title B", "smith", "smith\n", ""),
      ("set bob smith/a.jpg stars 5", "smith smith/a.jpg", "smith\n", "smith/a.jpg: first a"),
      ("attach bob smith card/bob.jpg", "smith", "smith\n", "smith/bob.jpg: Bob's a"),
      ("remove bob smith/a.jpg", "smith/a.jpg", "", ""),
      ("remove bob smith", "smith smith/a.jpg smith/b.jpg", "", ""),
    )

    overlap(["remove ann smith"], [bobs])
    expect skipped_names() == names and ok("list") == albums and gallery().join(", ") == left
  })
}

test "the list is in the order of whole names' bytes, and is printed again whatever has happened" {
  with_album(() => {
    all_ok(["begin s", "create s smith-2", "create s é", "create s Young", "commit s"])
    names: List<Text> = ["é", "smith/b.jpg", "smith-2", "smith", "Young"]
    overlap(
      names.map(name => "set ann {name} note A") + ["create ann jones"],
      names.map(name => "set bob {name} note B"),
    )

    printed = names.reversed().map(name => "skipped {name}\n").join("") + "committed 4\n"
    expect ok("commit ann --skip-conflicts") == printed
    all_ok(["begin bob", "remove bob smith", "commit bob"])
    expect ok("commit ann") == printed and ok("commit ann --skip-conflicts") == printed
    expect photos("abort ann") == failure(1, "session ann has already committed")
    ok("begin ann")
    expect ok("commit ann --skip-conflicts") == "committed 5\n"
  })
}

test "the option doesn't bring back a session that has been aborted" {
  with_album(() => {
    overlap(["remove ann smith"], ["set bob smith title B"])
    _ = photos(each("commit ann", "abort ann"))
    refusal = photos("commit ann")
    expect refusal.exit_code != 0 and photos("commit ann --skip-conflicts") == refusal
    expect gallery().size == 2
  })
}

test "a damaged staged file only stops the commit if it isn't skipped, and nothing is skipped then" {
  with_album(() => {
    overlap(
      ["replace ann smith card/ann.jpg --as a.jpg", "attach ann smith card/ann.jpg"],
      ["set bob smith/a.jpg stars 5"],
    )

    save_over("studio/vault/4", "spoiled")
    expect photos("commit ann --skip-conflicts")
      == failure(4, "vault/4 was changed outside the engine")
    expect picture("smith/a.jpg -s ann") == "Ann's a"
    save_over("studio/vault/3", "spoiled")
    ok("replace ann smith card/ann.jpg")
    expect skipped_names() == "smith/a.jpg" and picture("smith/ann.jpg") == "Ann's a"
  })
}

test "a new spelling is skipped if the old one stays, and only then" {
  with_album(() => {
    main_host().edit_disk(disk => disk.ignores_case = each(true, false))
    respell: List<Text> = ["remove ann smith/a.jpg", "attach ann smith card/ann.jpg --as A.JPG"]
    remake: List<Text> = ["remove ann smith", "create ann SMITH", "attach ann SMITH card/ann.jpg"]
    (anns, bobs, names, left) = each(
      (
        respell,
        "set bob smith/a.jpg stars 5",
        "smith/A.JPG smith/a.jpg",
        "smith/a.jpg smith/b.jpg",
      ),
      (respell, "remove bob smith/a.jpg", "smith/a.jpg", "smith/A.JPG smith/b.jpg"),
      (remake, "attach bob smith card/bob.jpg", "SMITH SMITH/ann.jpg smith", "smith/bob.jpg"),
      (remake, "remove bob smith", "smith smith/a.jpg smith/b.jpg", "SMITH/ann.jpg"),
    )

    overlap(anns, [bobs])
    expect skipped_names() == names and files_in("studio/pictures").join(" ") == left
  })
}

test "a picture's move is skipped under both names, whatever else was done to it" {
  with_album(() => {
    anns = each<List<Text>>(
      ["move ann smith/a.jpg smith/x"],
      ["move ann smith/a.jpg smith/y", "move ann smith/y smith/x", "set ann smith/x note A"],
      ["replace ann smith card/ann.jpg --as a.jpg", "move ann smith/a.jpg smith/x"],
      ["move ann smith/a.jpg smith/x", "replace ann smith card/ann.jpg --as x"],
    )

    bobs =
      each("set bob smith/a.jpg stars 5", "remove bob smith/a.jpg", "move bob smith/a.jpg smith/m")
    overlap(anns + ["move ann smith/b.jpg smith/z", "replace ann smith card/ann.jpg --as z"], [
      bobs,
    ])

    others = gallery().filter(file => file != "smith/b.jpg: first b")
    expect skipped_names() == "smith/a.jpg smith/x" and gallery() == others + ["smith/z: Ann's a"]
  })
}

test "a picture stays in its old album if it can't go to its new one" {
  with_two_albums(() => {
    overlap(
      ["move ann smith/a.jpg jones/a.jpg", "remove ann smith"],
      each<List<Text>>(["remove bob jones"], ["move bob jones young", "create bob jones"]),
    )

    expect skipped_names() == "jones/a.jpg smith smith/a.jpg"
    expect gallery().filter(file => file.starts_with("smith/")) == ["smith/a.jpg: first a"]
  })
}

test "one clash skips a whole swap or shift" {
  with_two_albums(() => {
    (anns, names) = each<(List<Text>, Str)>(
      (["move ann smith/a.jpg smith/b.jpg smith/b.jpg smith/a.jpg"], "smith/a.jpg smith/b.jpg"),
      (["move ann smith/a.jpg smith/b.jpg smith/b.jpg smith/x"], "smith/a.jpg smith/b.jpg smith/x"),
      (["remove ann smith/b.jpg", "move ann smith/a.jpg smith/b.jpg"], "smith/a.jpg smith/b.jpg"),
    )

    overlap(anns + ["remove ann jones"], ["set bob smith/{each("a", "b")}.jpg stars 5"])
    expect skipped_names() == names
    expect gallery() == ["smith/a.jpg: first a", "smith/b.jpg: first b"]
  })
}

test "a skipped move doesn't hold back a picture that has only passed through one of its names" {
  with_album(() => {
    overlap(
      ["move ann smith/a.jpg smith/x"] + each<List<Text>>(
        ["attach ann smith card/ann.jpg --as a.jpg", "move ann smith/a.jpg smith/y"],
        ["move ann smith/x smith/y", "remove ann smith/y", "attach ann smith card/ann.jpg --as y"],
      ),
      ["set bob smith/a.jpg stars 5"],
    )

    expect not skipped_names().contains("smith/y")
    expect gallery() == ["smith/a.jpg: first a", "smith/b.jpg: first b", "smith/y: Ann's a"]
  })
}

test "an album is moved whole or not at all, and what was meant for it goes into no other" {
  with_two_albums(() => {
    (anns, names) = each<(List<Text>, Str)>(
      (
        ["move ann smith young", "attach ann young card/ann.jpg"],
        "young young/a.jpg young/ann.jpg young/b.jpg",
      ),
      (["move ann smith young", "create ann smith"], "young young/a.jpg young/b.jpg"),
      (
        ["move ann smith jones jones smith"],
        "jones jones/a.jpg jones/b.jpg jones/c.jpg smith/c.jpg",
      ),
      (["move ann smith SMITH"], "SMITH SMITH/a.jpg SMITH/b.jpg"),
    )

    overlap(anns + ["create ann spare"], [
      each(
        "set bob smith title B",
        "set bob smith/a.jpg stars 5",
        "attach bob smith card/bob.jpg",
        "move bob smith other",
      ),
    ])

    (albums, files) = (ok("list"), gallery())
    all_names = "{names} smith smith/a.jpg smith/b.jpg".words().list().sorted().join(" ")
    expect skipped_names() == all_names and gallery() == files and ok("list") == albums + "spare\n"
  })
}

test "an album's move goes ahead without a picture that another session has taken out of it" {
  with_two_albums(() => {
    overlap(
      ["move ann smith young"],
      [each("remove bob smith/a.jpg", "move bob smith/a.jpg jones/a.jpg")],
    )
    expect skipped_names() == "smith/a.jpg young/a.jpg" and ok("list") == "jones\nyoung\n"
    expect gallery().filter(file => not file.starts_with("jones/")) == ["young/b.jpg: first b"]
  })
}

test "a move that was skipped doesn't conflict with a third session" {
  with_album(() => {
    all_ok(["begin cy", "attach cy smith card/bob.jpg"])
    overlap(["move ann smith young", "create ann spare"], ["set bob smith title B"])
    all_ok(["commit ann --skip-conflicts", "commit cy"])
    expect picture("smith/bob.jpg") == "Bob's a"
  })
}

test "an older build's moves of pictures are told apart by their files, or else skipped together" {
  with_two_albums(() => {
    (replaced, names) = each(
      ("z", "smith/a.jpg smith/x"),
      ("x", "smith/a.jpg smith/x"),
      ("x z", "smith/a.jpg smith/b.jpg smith/x smith/z"),
    )

    overlap(
      ["move ann smith/a.jpg smith/x smith/b.jpg smith/z", "replace ann jones card/c.jpg"],
      ["set bob smith/a.jpg stars 5"],
    )

    for name in replaced.words() { ok("replace ann smith card/ann.jpg --as {name}") }
    catalog.downgrade_session("ann", :without_origins)
    expect skipped_names() == names and gallery().size == 3
    expect picture("smith/a.jpg") == "first a"
  })
}

test "an older build's moves of albums are skipped together, with those that follow them" {
  with_two_albums(() => {
    overlap(["move ann smith young", "create ann spare"], ["set bob smith title B"])
    catalog.downgrade_session("ann", :without_origins)
    ok("move ann jones other")
    before = gallery()
    expect skipped_names()
      == "jones jones/c.jpg other other/c.jpg smith smith/a.jpg smith/b.jpg "
        + "young young/a.jpg young/b.jpg"
    expect gallery() == before and ok("list") == "jones\nsmith\nspare\n"
  })
}

test "an older build's session needs no guesses if this build makes all of its moves" {
  with_two_albums(() => {
    overlap(["create ann spare"], ["set bob smith title B"])
    catalog.downgrade_session("ann", :without_origins)
    all_ok(["move ann smith young", "move ann jones other"])
    expect skipped_names() == "smith smith/a.jpg smith/b.jpg young young/a.jpg young/b.jpg"
  })
}

test "a picture that was removed from a moved album stays if the move is skipped" {
  with_empty_store(() => {
    write_file("2.jpg", "vows")
    write_file("3.jpg", "rings, retouched")
    all_ok(["begin s", "create s smith", "attach s smith 2.jpg 3.jpg"])
    all_ok(["set s smith/2.jpg stars 5", "commit s"])
    for title in ["a", "b"] { all_ok(["begin s", "set s smith title {title}", "commit s"]) }

    overlap(
      ["move ann smith jones", "remove ann jones/2.jpg"],
      ["set bob smith title 'The Smiths'"],
    )
    expect ok("commit ann --skip-conflicts") == """
      skipped jones
      skipped jones/3.jpg
      skipped smith
      skipped smith/2.jpg
      skipped smith/3.jpg
      committed 4

      """
    expect ok("show smith")
      == [
        `{"record":"smith","fields":{"title":"The Smiths"}}` + "\n",
        `{"record":"smith/2.jpg","fields":{"stars":"5"},"size":4,"sha256":`
          + `"0c8859f537ec2f258c19bb3318122e0e6fdc1f5ea5a91dbd4f8eabd9395f23fe"}`
          + "\n",
        `{"record":"smith/3.jpg","fields":{},"size":16,"sha256":`
          + `"f520852b1fac7fb52f6d8341f78c448ea0be978fb496f4ec2135aa3e306710b4"}`
          + "\n",
      ].join("")

    expect gallery() == ["smith/2.jpg: vows", "smith/3.jpg: rings, retouched"]
  })
}

// What Ann may do before or after she moves smith to young, where the album is at `it`.
fn side_work(it: Str) -> List<List<Text>> {
  [
    ["status"],
    ["remove ann {it}/b.jpg"],
    ["move ann {it}/b.jpg jones/b.jpg"],
    ["move ann jones/c.jpg {it}/c.jpg"],
    ["replace ann {it} card/ann.jpg --as a.jpg"],
    ["attach ann {it} card/ann.jpg"],
    ["remove ann {it}"],
    ["create ann {it}"],
    ["remove ann {it}", "create ann {it}"],
    ["move ann {it} other"],
  ]
}

test "when an album's move is skipped, the commit changes nothing under either name" {
  set_time_limit(120s)
  with_two_albums(() => {
    taken = each("spare", "young", "YOUNG")
    all_ok(["begin s", "create s {taken}", "attach s {taken} card/b.jpg", "commit s"])
    all_ok(["begin ann", "begin bob", "remove ann {taken}"])
    work = each(side_work("smith") + side_work("young"))
    move: List<Text> = ["move ann smith young"]
    for command in each(work + move, move + work) {
      if photos(command).exit_code != 0 { return }
    }

    all_ok([each("set bob smith title B", "set bob smith/a.jpg stars 5"), "commit bob"])
    names = ["smith", "young", "YOUNG", "jones"]
    before = names.map(name => photos("show {name}"))
    expect ok("commit ann --skip-conflicts").contains("skipped smith\n")
    expect names.map(name => photos("show {name}")) == before
    expect photos("show spare").exit_code == 1 and ok("recover") == ""
  })
}

test "a skipped move of an album doesn't hold back another that has only passed through its names" {
  with_two_albums(() => {
    overlap(
      ["move ann smith tmp", "move ann tmp young", "move ann jones tmp", "move ann tmp other"],
      ["set bob smith title B"],
    )

    if each(false, true) { catalog.downgrade_session("ann", :without_trails) }
    expect skipped_names() == "smith smith/a.jpg smith/b.jpg young young/a.jpg young/b.jpg"
    expect ok("list") == "other\nsmith\n"
  })
}

test "an older build's skipped move of an album takes along the changes under both names too" {
  with_two_albums(() => {
    overlap(
      ["remove ann jones", "move ann smith jones", "remove ann {each("jones", "jones/b.jpg")}"],
      ["set bob smith title B"],
    )

    catalog.downgrade_session("ann", each(:without_origins, :without_trails))
    before = gallery()
    expect skipped_names().contains("jones/c.jpg smith smith/a.jpg smith/b.jpg")
    expect gallery() == before
  })
}
