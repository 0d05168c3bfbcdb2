import server/scenarios { main_host, read_file, write_file }
import ./studio {
  all_ok, delete, edit_in_place, edit_keeping_time, end_stall, failure, files_in, ok, photos,
  picture, start_stalled, with_album,
}

with scenarios

test "an attached picture is the session's own until it commits" {
  with_album(() => {
    all_ok(["begin ann", "attach ann smith card/ann.jpg --as cake.jpg"])
    write_file("card/ann.jpg", "edited after it was staged")
    expect picture("smith/cake.jpg -s ann") == "Ann's a"
    expect photos("get smith/cake.jpg -o got") == failure(1, "there's no record smith/cake.jpg")
    ok("commit ann")
    expect picture("smith/cake.jpg") == "Ann's a"
  })
}

test "a record gives its picture's size and digest" {
  with_album(() => {
    write_file("abc", "abc")
    all_ok(["begin ann", "attach ann smith abc"])
    digest = "ba7816bf8f01cfea414140de5dae2223b00361a396177a9cb410ff61f20015ad"
    expect ok("show smith/abc -s ann")
      == `{"record":"smith/abc","fields":{},"size":3,"sha256":"` + digest + "\"}\n"
  })
}

test "a new picture's name is reserved for the session that attached it" {
  with_album(() => {
    all_ok(["begin ann", "begin bob", "attach ann smith card/ann.jpg"])
    expect photos("attach bob smith card/bob.jpg card/ann.jpg")
      == failure(1, "the name smith/ann.jpg is reserved by session ann")
    expect photos("show smith/bob.jpg -s bob").exit_code == 1
    all_ok(["remove ann smith/ann.jpg", "attach bob smith card/ann.jpg"])
    all_ok(["commit ann", "commit bob"])
  })
}

test "attach needs an album, and a free name for each file" {
  with_album(() => {
    ok("begin ann")
    expect photos("attach ann jones card/a.jpg") == failure(1, "there's no record jones")
    expect photos("attach ann smith card/a.jpg") == failure(1, "smith/a.jpg already exists")
    expect photos("attach ann smith card/ann.jpg ./card/ann.jpg")
      == failure(1, "two of the files would be named smith/ann.jpg")
    expect photos("attach ann smith card/ann.jpg card/bob.jpg --as x").exit_code == 2
    expect photos("attach ann smith card/..") == failure(1, "card/.. can't be a picture's name")
    expect files_in("studio/vault") == ["1", "2"]
  })
}

test "a file in the vault that the catalog doesn't know of isn't overwritten" {
  with_album(() => {
    write_file("studio/vault/4", "from a newer backup")
    all_ok(["begin ann", "attach ann smith card/ann.jpg card/bob.jpg"])
    expect read_file("studio/vault/4") == "from a newer backup"
    expect picture("smith/bob.jpg -s ann") == "Bob's a"
  })
}

test "when two sessions replace a picture, only the first to commit succeeds" {
  with_album(() => {
    all_ok(["begin ann", "begin bob"])
    ok("replace ann smith card/ann.jpg --as a.jpg")
    ok("replace bob smith card/bob.jpg --as a.jpg")
    (first, second, expected) = each(("ann", "bob", "Ann's a"), ("bob", "ann", "Bob's a"))
    ok("commit {first}")
    expect photos("commit {second}").exit_code == 3
    expect picture("smith/a.jpg") == expected
    expect files_in("studio/vault").size == 2
  })
}

test "replace needs the picture to be there, and keeps its fields" {
  with_album(() => {
    all_ok(["begin ann", "set ann smith/a.jpg caption Vows"])
    expect photos("replace ann smith card/ann.jpg") == failure(1, "there's no record smith/ann.jpg")
    ok("replace ann smith card/ann.jpg --as a.jpg")
    expect ok("show smith/a.jpg -s ann").contains(`{"caption":"Vows"}`)
  })
}

test "an abort discards the staged copies, and leaves the originals" {
  with_album(() => {
    all_ok(["begin ann", "attach ann smith card/ann.jpg", "remove ann smith/b.jpg"])
    all_ok(["replace ann smith card/bob.jpg --as a.jpg", "abort ann"])
    expect files_in("studio/vault") == ["1", "2"]
    expect picture("smith/a.jpg") == "first a" and picture("smith/b.jpg") == "first b"
    expect read_file("card/ann.jpg") == "Ann's a" and read_file("card/bob.jpg") == "Bob's a"
  })
}

test "a copy that fails leaves no file, and gives up its names" {
  with_album(() => {
    all_ok(["begin ann", "begin bob"])
    expect photos("attach ann smith card/ann.jpg card/gone.jpg")
      == failure(5, "card/gone.jpg: no such file or folder")
    expect files_in("studio/vault") == ["1", "2"]
    ok("attach bob smith card/ann.jpg")
  })
}

test "a copy that fills the disk gives the space back" {
  with_album(() => {
    write_file("card/large.jpg", List.filled(50_000, u8(7)))
    ok("begin ann")
    main_host().edit_disk(disk => disk.free_bytes = 20_000)
    expect photos("attach ann smith card/large.jpg").exit_code == 5
    expect files_in("studio/vault") == ["1", "2"]
    all_ok(["attach ann smith card/ann.jpg", "commit ann"])
  })
}

test "during a copy, other sessions carry on, its name is reserved, and its session can't end" {
  with_album(() => {
    all_ok(["begin ann", "begin bob"])
    copier = start_stalled("attach ann smith card/ann.jpg", at: "card")

    write_file("ann.jpg", "another")
    expect photos("attach bob smith ann.jpg")
      == failure(1, "the name smith/ann.jpg is reserved by session ann")
    all_ok(["replace bob smith ann.jpg --as a.jpg", "commit bob"])
    expect photos(each("commit ann", "abort ann"))
      == failure(1, "another command is still copying files for session ann")

    is_killed = each(false, true)
    if is_killed { copier.signal(:kill) }
    end_stall()
    expect copier.wait_for_exit(10s) == if is_killed { 137 } else { 0 }
    ok("commit ann")
    expect files_in("studio/vault").join(" ") == if is_killed { "2 4" } else { "2 3 4" }
  })
}

test "a staged file that was tampered with isn't committed, and can be staged again" {
  with_album(() => {
    all_ok(["begin ann", "replace ann smith card/ann.jpg --as a.jpg"])
    edit_in_place("studio/vault/3", "Ann's A")
    expect photos("commit ann") == failure(4, "vault/3 was changed outside the engine")
    expect picture("smith/a.jpg") == "first a"
    all_ok(["replace ann smith card/ann.jpg --as a.jpg", "commit ann"])
    expect picture("smith/a.jpg") == "Ann's a"
  })
}

test "a copy whose first file is deleted while it reads the second stages nothing" {
  with_album(() => {
    ok("begin ann")
    copier = start_stalled("attach ann smith card/ann.jpg card/bob.jpg", at: "card/bob.jpg")
    delete("studio/vault/3")

    // Another command would cancel the copy and delete the second file too. The simulated disk then
    // fails that file's sync, before the copier has found out why.
    is_canceled = each(false, true)
    if is_canceled { ok("begin bob") }
    end_stall()
    expect copier.wait_for_exit(10s) == if is_canceled { 5 } else { 4 }

    ok("commit ann")
    expect files_in("studio/pictures") == ["smith/a.jpg", "smith/b.jpg"]
    expect files_in("studio/vault") == ["1", "2"] and ok("recover") == ""
  })
}

test "a staged file that was edited and kept its size and time doesn't replace a good picture" {
  with_album(() => {
    all_ok(["begin ann", "replace ann smith card/ann.jpg --as a.jpg"])
    edit_keeping_time("studio/vault/3", "Ann's A")
    expect photos("commit ann") == failure(4, "vault/3 was changed outside the engine")
    expect picture("smith/a.jpg") == "first a"
  })
}

test "a commit reads its pictures with the store unlocked, and notices an edit to one it has read" {
  with_album(() => {
    all_ok(["begin ann", "attach ann smith card/ann.jpg card/bob.jpg"])
    committer = start_stalled("commit ann", at: "studio/vault/4")
    all_ok(["begin bob", "set bob smith title Vows", "commit bob"])

    is_edited = each(false, true)
    if is_edited { edit_keeping_time("studio/vault/3", "Ann's A") }
    end_stall()
    expect committer.wait_for_exit(10s) == if is_edited { 4 } else { 0 }
  })
}
