import server/scenarios
import ./studio { all_ok, failure, ok, photos, with_empty_store }

with scenarios

test "a session stays open from one command to the next, until it's aborted" {
  with_empty_store(() => {
    expect ok("begin bob") == "began at commit 0\n"
    ok("begin ann")
    expect photos("begin ann") == failure(1, "session ann is already open")
    expect ok("status") == "last commit: 0\nsession ann: snapshot 0\nsession bob: snapshot 0\n"
    ok("abort ann")
    expect ok("status") == "last commit: 0\nsession bob: snapshot 0\n"
  })
}

test "an abort can be repeated, but needs a session that was begun" {
  with_empty_store(() => {
    expect photos("abort ann") == failure(1, "no session named ann is open")
    ok("begin ann")
    ok("abort ann")
    ok("abort ann")
  })
}

fn with_titled_album(scene: fn()) {
  with_empty_store(() => {
    all_ok(["begin s", "create s smith", "set s smith title Old", "commit s"])
    scene()
  })
}

fn titled(title: Str) -> Text {
  `{"record":"smith","fields":{"title":"` + title + `"}}` + "\n"
}

test "a session sees its snapshot and its own changes, and nobody else's" {
  with_titled_album(() => {
    all_ok(["begin reader", "begin ann", "set ann smith title New"])
    expect ok("show smith -s ann") == titled("New")
    expect ok("show smith") == titled("Old")
    expect ok("commit ann") == "committed 2\n"
    expect ok("show smith") == titled("New")
    all_ok(["begin bob", "remove bob smith", "commit bob"])
    expect photos("show smith") == failure(1, "there's no record smith")
    expect ok("show smith -s reader") == titled("Old")
  })
}

test "a field can hold any text, and can be removed" {
  with_titled_album(() => {
    all_ok(["begin ann", `set ann smith note '-"two"'`, "unset ann smith title", "commit ann"])
    expect ok("show smith") == `{"record":"smith","fields":{"note":"-\"two\""}}` + "\n"
  })
}

test "the second commit of a record fails, and asking again gets the same answers" {
  with_titled_album(() => {
    all_ok(["begin ann", "begin bob", "set bob smith title Bob", "set ann smith title Ann"])
    for _ in 0..2 {
      expect ok("commit ann") == "committed 2\n"
      expect photos("commit bob")
        == failure(3, "another session changed smith and committed first; this session is aborted")
    }

    expect photos("abort ann") == failure(1, "session ann has already committed")
    expect ok("show smith") == titled("Ann")
    expect ok("status") == "last commit: 2\n"
  })
}

test "a session that was aborted can't then be committed" {
  with_titled_album(() => {
    all_ok(["begin ann", "set ann smith title Ann", "abort ann"])
    expect photos("commit ann") == failure(1, "session ann was aborted")
    expect ok("show smith") == titled("Old")
  })
}

test "a new album's name is reserved until its session ends" {
  with_titled_album(() => {
    all_ok(["begin ann", "begin bob", "begin cy", "create ann jones"])
    expect photos("create bob smith") == failure(1, "smith already exists")
    expect photos("create bob jones") == failure(1, "the name jones is reserved by session ann")
    all_ok(["abort ann", "create bob jones", "commit bob"])
    expect photos("create cy jones")
      == failure(1, "another session has added jones since this one began")
  })
}

test "list has the albums that a session sees" {
  with_titled_album(() => {
    all_ok([
      "begin reader", "begin ann", "create ann young", "create ann jones", "remove ann smith",
    ])
    expect ok("list") == "smith\n" and ok("list -s ann") == "jones\nyoung\n"
    ok("commit ann")
    expect ok("list") == "jones\nyoung\n" and ok("list -s reader") == "smith\n"
  })
}

test "a change that was committed and then undone still conflicts" {
  with_titled_album(() => {
    all_ok(["begin bob", "set bob smith title Bob"])
    for title in ["New", "Old"] { all_ok(["begin s", "set s smith title {title}", "commit s"]) }
    expect photos("commit bob").exit_code == 3
  })
}
