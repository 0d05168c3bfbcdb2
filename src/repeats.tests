// A command that's still running when its session ends, and the name is begun again.
import server/scenarios { HostProcess, main_host, start_command }
import ./studio { all_ok, contents_of, ok, picture, with_album }

with scenarios

// Returns a commit of Ann's session that has been stopped as it copies, while another committed.
fn overtaken_repeat() -> HostProcess {
  all_ok(["begin ann", "attach ann smith card/ann.jpg card/bob.jpg"])
  main_host().set_disk_fault(:stalled("studio/vault/4"))
  repeat = start_command("studio commit ann")
  expect repeat.wait_for_exit(10s) is none and contents_of("studio/.drafts-1/3") == "Ann's a"
  repeat.signal(:stop)
  main_host().set_disk_fault(:ok)
  expect ok("commit ann") == "committed 2\n"
  repeat
}

fn expect_refusal(repeat: HostProcess) {
  repeat.signal(:cont)
  expect repeat.wait_for_exit(10s) == 1
  expect repeat.stderr() == "photos: another session named ann was begun while this command ran\n"
}

test "a repeated commit that's still copying doesn't commit the next session of its name" {
  with_album(() => {
    repeat = overtaken_repeat()
    all_ok(["begin ann", "remove ann smith/a.jpg"])
    expect_refusal(repeat)
    ok("abort ann")
    expect picture("smith/a.jpg") == "first a"
  })
}
