// A command that's still running when its session ends, and the name is begun again.
import sim
import server/scenarios { HostProcess }
import ./studio {
  all_ok, contents_of, delete, end_stall, ok, photos, picture, start_stalled, with_album,
}

with scenarios

// Returns a commit of Ann's session that has been stopped as it copies, while another committed.
fn overtaken_repeat() -> HostProcess {
  all_ok(["begin ann", "attach ann smith card/ann.jpg card/bob.jpg"])
  repeat = start_stalled("commit ann", at: "studio/vault/4")
  expect contents_of("studio/.drafts-1/3") == "Ann's a"
  repeat.signal(:stop)
  end_stall()
  expect ok("commit ann") == "committed 2\n"
  repeat
}

fn expect_refusal(repeat: HostProcess) {
  repeat.signal(:cont)
  expect repeat.wait_for_exit(10s) == 1
  expect repeat.stderr() == "photos: another session named ann was begun while this command ran\n"
}

test "a repeated commit that's still copying doesn't commit the next session of its name" {
  with_album(() => {
    repeat = overtaken_repeat()
    all_ok(["begin ann", "remove ann smith/a.jpg"])
    expect_refusal(repeat)
    ok("abort ann")
    expect picture("smith/a.jpg") == "first a"
  })
}

// `before` is run first, and `ending` while the command is paused.
table Straggler | before: Str  | command: Str                       | ending: Str {
  commit        | "status"     | "commit ann"                       | "commit ann"
  skip          | "status"     | "commit ann --skip-conflicts"      | "abort ann"
  late_repeat   | "commit ann" | "commit ann"                       | "status"
  unknown_name  | "status"     | "commit bob"                       | "status"
  abort         | "status"     | "abort ann"                        | "commit ann"
  attach        | "status"     | "attach ann smith card/bob.jpg"    | "abort ann"
  move          | "status"     | "move ann smith/a.jpg smith/c.jpg" | "abort ann"
}

test "wherever a command is paused after its first read, it leaves a later session alone" {
  set_time_limit(120s)
  with_album(() => {
    (straggler, operation) = (each(Straggler.all), each(1..=160))
    name = straggler.command.words().get(1) else panic("each has a session")
    all_ok(["begin ann", "attach ann smith card/ann.jpg", straggler.before])
    process = start_stalled(straggler.command, at: "studio/catalog")

    (_, later) = sim.pause_at_file_operation(
      operation,
      1s,
      () => {
        end_stall()
        process.wait_for_exit(20s)
      },
      _ => {
        // A session can only end during a copy if that has lost its file.
        if straggler is :attach { delete("studio/vault/4") }
        if photos(straggler.ending).stderr.contains("still copying") { return none }
        all_ok(["begin {name}", "remove {name} smith/b.jpg"])
        some(ok("show smith -s {name}"))
      },
    )

    if operation == 160 { expect later is none }  // So the pauses reached the command's end.
    some(some(seen)) = later else return
    expect ok("show smith -s {name}") == seen
    ok("abort {name}")
    expect picture("smith/b.jpg") == "first b"
  })
}

test "a repeated commit doesn't answer with how a later session of its name ended" {
  with_album(() => {
    repeat = overtaken_repeat()
    all_ok(["begin ann", "create ann jones", each("commit ann", "abort ann")])
    expect_refusal(repeat)
  })
}
