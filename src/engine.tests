import server/scenarios
import ./studio { failure, ok, photos, with_empty_store }

with scenarios

test "a session stays open from one command to the next, until it's aborted" {
  with_empty_store(() => {
    expect ok("begin bob") == "began at commit 0\n"
    ok("begin ann")
    expect photos("begin ann") == failure(1, "session ann is already open")
    expect ok("status") == "last commit: 0\nsession ann: snapshot 0\nsession bob: snapshot 0\n"
    ok("abort ann")
    expect ok("status") == "last commit: 0\nsession bob: snapshot 0\n"
  })
}

test "an abort can be repeated, but needs a session that was begun" {
  with_empty_store(() => {
    expect photos("abort ann") == failure(1, "no session named ann is open")
    ok("begin ann")
    ok("abort ann")
    ok("abort ann")
  })
}
