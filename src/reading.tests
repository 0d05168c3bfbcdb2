import shlex
import sim
import server/scenarios { read_file, write_file }
import ./names { Name }
import ./studio {
  all_ok, contents_of, delete, edit_in_place, end_stall, failure, files_in, make_link, ok, photos,
  start_stalled, with_album, with_empty_store,
}

with scenarios

test "a picture that was tampered with is never handed out" {
  with_album(() => {
    write_file("got", "what was here")
    edit_in_place("studio/vault/1", each("first A", "", "first a, and more"))
    delete("studio/vault/2")
    expect photos("get smith/a.jpg -o got") == failure(4, "vault/1 was changed outside the engine")
    expect photos("get smith/b.jpg -o got") == failure(4, "vault/2 was removed outside the engine")
    expect read_file("got") == "what was here"
  })
}

test "get needs a picture, and won't write into the store" {
  with_album(() => {
    expect photos("get smith -o got") == failure(1, "smith is an album, and not a picture")
    expect photos("get smith/a.jpg -o studio/catalog")
      == failure(1, "the output can't be inside the store")
  })
}

test "an export has its snapshot's pictures, whenever a commit comes during it" {
  with_album(() => {
    all_ok(["begin reader", "begin ann", "replace ann smith card/ann.jpg --as a.jpg"])
    all_ok(["remove ann smith/b.jpg", "attach ann smith card/bob.jpg"])
    records = ok("show smith")
    operation = each(1..=200)
    (_, committed) = sim.pause_at_file_operation(
      operation,
      1s,
      () => ok("export reader smith -o album"),
      _ => ok("commit ann"),
    )

    if operation == 200 { expect committed is none }  // So the pauses reached the export's end.
    expect files_in("album") == ["pictures/a.jpg", "pictures/b.jpg", "records.jsonl"]
    expect contents_of("album/pictures/a.jpg") == "first a"
    expect contents_of("album/pictures/b.jpg") == "first b"
    expect contents_of("album/records.jsonl") == records
  })
}

test "a session exports an album that another has removed, though its own change then conflicts" {
  with_empty_store(() => {
    write_file("2.jpg", "vows")
    write_file("3.jpg", "rings, retouched")
    all_ok(["begin s", "create s smith", "attach s smith 2.jpg 3.jpg", "commit s"])
    for title in ["a", "b", "c"] { all_ok(["begin s", "set s smith title {title}", "commit s"]) }

    for name in ["ann", "bob"] { expect ok("begin {name}") == "began at commit 4\n" }
    expect ok("unset ann smith title") == "" and ok("remove bob smith") == ""
    expect ok("commit bob") == "committed 5\n"
    expect ok("export ann smith -o album") == ""
    expect photos("commit ann")
      == failure(3, "another session changed smith and committed first; this session is aborted")
    expect ok("status") == "last commit: 5\n"

    expect files_in("album/pictures") == ["2.jpg", "3.jpg"]
    expect contents_of("album/pictures/2.jpg") == "vows"
    expect contents_of("album/pictures/3.jpg") == "rings, retouched"
    expect files_in("studio/vault") == [] and files_in("studio/pictures") == []
  })
}

test "an export whose session is aborted under it doesn't report tampering" {
  with_album(() => {
    all_ok(["begin reader", "begin ann", "remove ann smith", "commit ann"])
    exporter = start_stalled("export reader smith -o album", at: "studio/vault/1")
    ok("abort reader")
    end_stall()
    expect exporter.wait_for_exit(10s) == 1
    expect exporter.stderr() == "photos: no session named reader is open\n"
  })
}

test "an export leaves nothing if a picture is damaged, and overwrites nothing" {
  with_album(() => {
    ok("begin reader")
    expect photos("export reader smith -o card")
      == failure(1, "an export needs a folder that doesn't exist yet")
    expect photos("export reader smith -o studio/album")
      == failure(1, "the output can't be inside the store")
    expect photos("export reader smith -o nowhere/album")
      == failure(5, "the export's folder couldn't be saved: no such file or folder")
    edit_in_place("studio/vault/2", "first B")
    expect photos("export reader smith -o album")
      == failure(4, "vault/2 was changed outside the engine")
    expect files_in("album") == []
  })
}

test "an export whose session replaces a staged picture under it doesn't report tampering" {
  with_album(() => {
    all_ok(["begin ann", "attach ann smith card/ann.jpg"])
    exporter = start_stalled("export ann smith -o album", at: "studio/vault/1")
    ok("replace ann smith card/bob.jpg --as ann.jpg")
    end_stall()
    expect exporter.wait_for_exit(10s) == 1
    expect exporter.stderr() == "photos: this session changed smith/ann.jpg during the export\n"
    expect files_in("album") == []
  })
}

test "a picture whose name was garbled on its way here doesn't keep its album from an export" {
  with_album(() => {
    name = "Annâ\u{80}\u{99}s.jpg"
    all_ok(["begin ann", "attach ann smith card/ann.jpg --as {name}", "export ann smith -o album"])
    expect contents_of("album/pictures/{name}") == "Ann's a"
  })
}

test "every name that attach takes can be published and exported" (ending: Name) {
  set_time_limit(120s)
  start = each("", ".git", "\u{85}", ".partial-tree-of-", ".PARTIAL-TREE-OF-")
  name = "{start}{ending}".first_bytes(255)
  with_album(() => {
    all_ok(["begin ann", "create ann jones"])
    attached = photos(shlex.join(["attach", "ann", "jones", "card/ann.jpg", "--as={name}"]))
    if name.lower_ascii().starts_with(".partial-tree-of-") {
      expect attached.exit_code == 1
      return
    }

    all_ok(["export ann jones -o album", "commit ann", "recover"])
    expect files_in("album/pictures").size == 1
    expect files_in("album/pictures") == files_in("studio/pictures/jones")
  })
}

test "get doesn't write into the store through a link to a file that isn't there" {
  with_album(() => {
    make_link("latest", "studio/pictures/smith/gone.jpg")
    expect photos("get smith/a.jpg -o latest").exit_code == 1
    expect ok("recover") == ""
  })
}

test "no link leads an output into the store" {
  with_album(() => {
    ok("begin reader")
    before = files_in("studio")
    (target, out) = each(
      ("studio/catalog", "link"),
      ("studio/new", "link"),
      ("studio/new", "chain"),
      ("studio", "link/new"),
      ("studio/vault", "chain/../new"),
    )

    make_link("link", target)
    make_link("chain", "link")
    expect photos("{each("get smith/a.jpg", "export reader smith")} -o {out}").exit_code == 1
    expect files_in("studio") == before and ok("recover") == ""
  })
}
