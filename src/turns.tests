// Commands that keep arriving mustn't keep another from its turn at the store.
import tasks
import server/scenarios { main_host, wait }
import ./studio { all_ok, chmod, delete, end_stall, ok, start_stalled, with_album }

with scenarios

// Runs `command` while six loops repeat `busy`, and expects it to end well before they do.
fn expect_turn(command: Str, busy: Str) {
  // Every command syncs the store's folder under the lock, so this makes their turns overlap.
  main_host().set_disk_fault(:slow(20ms))
  start = Clock.monotonic()
  _ = tasks.map_index(7, index => {
    wait(13ms * index)
    if index < 6 {
      while Clock.monotonic() - start < 3s { ok(busy) }
    } else {
      wait(200ms)
      ok(command)
      expect (command, Clock.monotonic() - start < 2s) == (command, true)
    }
  })
}

test "reads that keep arriving hold off no command that writes" {
  set_time_limit(120s)
  with_album(() => {
    all_ok(["begin ann", "create ann jones", "set ann smith title Vows"])
    if each(false, true) { delete("studio/.turns") }  // as in an older build's store
    expect_turn(
      each(
        "init",
        "begin bob",
        "create ann young",
        "attach ann jones card/ann.jpg",
        "replace ann smith card/a.jpg",
        "set ann smith title Rings",
        "unset ann smith title",
        "remove ann smith",
        "move ann smith young",
        "commit ann",
        "abort ann",
        "recover",
      ),
      "show smith/a.jpg",
    )
  })
}

test "writes that keep arriving shut out no command that reads" {
  set_time_limit(120s)
  with_album(() => {
    ok("begin ann")
    expect_turn(
      each("list", "status", "show smith", "get smith/a.jpg -o got", "export ann smith -o album"),
      "set ann smith title Vows",
    )
  })
}

test "readers run side by side" {
  with_album(() => {
    all_ok(["begin s", "create s jones", "commit s"])
    reader = start_stalled("show smith", at: "studio/records/1")
    ok("show jones")
    end_stall()
    expect reader.wait_for_exit(10s) == 0
  })
}

test "a store that can't be written can be read" {
  with_album(() => {
    if each(false, true) { delete("studio/.turns") }
    chmod("studio", 0o555)
    all_ok(["list", "status", "show smith", "get smith/a.jpg -o got"])
  })
}
