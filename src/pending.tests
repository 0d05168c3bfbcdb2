import server/scenarios { main_host }
import ./studio { all_ok, files_in, ok, photos, picture, with_album, with_empty_store }

with scenarios

fn retitle(title: Str) { all_ok(["begin s", "set s smith title {title}", "commit s"]) }

test "an album's old page is kept while a session sees it, and no longer" {
  with_empty_store(() => {
    all_ok(["begin s", "create s smith", "commit s", "begin reader"])
    retitle("two")
    retitle("three")
    expect files_in("studio/records") == ["1", "3"]
    ok("abort reader")
    expect files_in("studio/records") == ["3"]
  })
}

test "a deletion that fails doesn't undo the commit, and a later command finishes it" {
  with_empty_store(() => {
    all_ok(["begin s", "create s smith", "commit s", "begin reader"])
    retitle("two")
    main_host().edit_disk(disk => disk.denied = ["studio/records/1"])
    outcome = photos("abort reader")
    expect outcome.exit_code == 0 and outcome.stderr.starts_with("photos: still pending: ")
    expect ok("status") == "last commit: 2\npending actions: 1\n"

    main_host().edit_disk(disk => disk.denied = [])
    ok("begin s")
    expect files_in("studio/records") == ["2"]
  })
}

test "a replaced or removed picture is kept for just the sessions that see it" {
  with_album(() => {
    all_ok(["begin oldest", "begin s", "replace s smith card/ann.jpg --as a.jpg", "commit s"])
    all_ok(["begin newer", "begin s", "set s smith/a.jpg caption Vows", "commit s"])
    all_ok(["begin s", "remove s smith", "commit s"])
    expect picture("smith/a.jpg -s oldest") == "first a"
    expect picture("smith/a.jpg -s newer") == "Ann's a"

    ok("abort newer")
    expect files_in("studio/vault") == ["1", "2"]
    ok("abort oldest")
    expect files_in("studio") == ["catalog", "last-commit-4"]
  })
}

test "a staged file is deleted as soon as its own session replaces it" {
  with_album(() => {
    all_ok(["begin s", "attach s smith card/ann.jpg", "replace s smith card/ann.jpg"])
    ok("set s smith/ann.jpg caption Vows")
    expect files_in("studio/vault") == ["1", "2", "4"]
  })
}
