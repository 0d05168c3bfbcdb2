import server/scenarios { main_host }
import ./studio { all_ok, files_in, ok, photos, with_empty_store }

with scenarios

fn retitle(title: Str) { all_ok(["begin s", "set s smith title {title}", "commit s"]) }

test "an album's old page is kept while a session sees it, and no longer" {
  with_empty_store(() => {
    all_ok(["begin s", "create s smith", "commit s", "begin reader"])
    retitle("two")
    retitle("three")
    expect files_in("studio/records") == ["1", "3"]
    ok("abort reader")
    expect files_in("studio/records") == ["3"]
  })
}

test "a deletion that fails doesn't undo the commit, and a later command finishes it" {
  with_empty_store(() => {
    all_ok(["begin s", "create s smith", "commit s", "begin reader"])
    retitle("two")
    main_host().edit_disk(disk => disk.denied = ["studio/records/1"])
    outcome = photos("abort reader")
    expect outcome.exit_code == 0 and outcome.stderr.starts_with("photos: still pending: ")
    expect ok("status") == "last commit: 2\npending actions: 1\n"

    main_host().edit_disk(disk => disk.denied = [])
    ok("begin s")
    expect files_in("studio/records") == ["2"]
  })
}
