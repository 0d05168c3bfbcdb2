// A commit's work on its pictures, which mustn't hold up other commands.
import unix { SignalKind }
import server/scenarios { main_host, write_file }
import ./studio {
  all_ok, chmod, contents_of, cover, delete, edit_keeping_time, end_stall, files_in, gallery, ok,
  photos, picture, save_over, start_stalled, with_album,
}

with scenarios

// Commits Ann's session, which has to succeed without opening a picture once it has the lock.
// Returns its warnings.
fn commit_with_pictures_barred(page: Int) -> Text {
  main_host().edit_disk(disk => disk.ignores_modes = true)
  for folder in ["studio/vault", "studio/pictures"] {
    for name in files_in(folder) { chmod("{folder}/{name}", 0) }
  }

  // It first reads this page once it has the lock. From then on, no picture can be opened.
  committer = start_stalled("commit ann", at: "studio/records/{page}")
  main_host().edit_disk(disk => disk.ignores_modes = false)
  end_stall()
  expect committer.wait_for_exit(10s) == 0
  main_host().edit_disk(disk => disk.ignores_modes = true)
  committer.stderr()
}

test "a commit opens no picture while it has the store locked" {
  with_album(() => {
    if each(false, true) { all_ok(["begin reader"]) }
    all_ok(["begin ann", "replace ann smith card/ann.jpg --as a.jpg", "remove ann smith/b.jpg"])
    all_ok(["attach ann smith card/bob.jpg"])
    expect commit_with_pictures_barred(1) == ""
    expect files_in("studio/pictures") == ["smith/a.jpg", "smith/bob.jpg"]
    expect contents_of("studio/pictures/smith/a.jpg") == "Ann's a"
  })
}

test "nor does one that moves pictures, even if it has to copy one that was edited or deleted" {
  with_album(() => {
    all_ok(["begin s", "create s jones", "commit s", "begin reader", "begin ann"])
    all_ok(["move ann smith/a.jpg smith/b.jpg smith/b.jpg smith/c.jpg", "remove ann jones"])
    (is_edited, is_deleted) = each((false, false), (true, false), (false, true))
    if is_edited { edit_keeping_time(cover, "first A") }
    if is_deleted { delete(cover) }
    expect commit_with_pictures_barred(2).lines().size == if is_edited { 1 } else { 0 }
    expect gallery() == ["smith/b.jpg: first a", "smith/c.jpg: first b"]
  })
}

test "a commit doesn't copy an album for having been moved by another commit first" {
  with_album(() => {
    all_ok(["begin s", "create s spare", "commit s", "begin ann", "move ann smith jones"])
    all_ok(["remove ann spare", "begin bob", "move bob smith young", "commit bob"])
    committer = start_stalled("commit ann", at: "studio/records/2")
    expect has_drafts() and files_in("studio/.drafts-1") == []
    end_stall()
    expect committer.wait_for_exit(10s) == 3
  })
}

// Stops Ann's commit between two of its copies, runs `meanwhile`, and sends the commit the signal
// that this returns. Returns its exit code.
fn commit_with_pause(meanwhile: fn() -> SignalKind) -> Int? {
  all_ok(["begin ann", "replace ann smith card/ann.jpg --as a.jpg"])
  ok("attach ann smith card/ann.jpg card/bob.jpg")
  committer = start_stalled("commit ann", at: "studio/vault/5")
  expect contents_of("studio/.drafts-1/3") == "Ann's a"
  committer.signal(:stop)
  end_stall()
  committer.signal(meanwhile())
  committer.wait_for_exit(10s)
}

fn has_drafts() -> Bool {
  main_host().edit_disk(disk => disk.is_folder("studio/.drafts-1"))
}

test "others go on while a commit copies, and however it ends, it leaves no copy behind" {
  with_album(() => {
    (commands, exit_code, shown) = each<(List<Text>, Int, Str)>(
      (["recover"], 0, "Ann's a"),
      (["abort ann"], 1, "first a"),
      (["begin bob", "replace bob smith card/bob.jpg --as a.jpg", "commit bob"], 3, "Bob's a"),
    )

    expect commit_with_pause(() => {
      all_ok(commands)
      :cont
    }) == exit_code

    expect contents_of(cover) == shown and not has_drafts()
    expect ok("recover") == ""
  })
}

test "the next command that writes removes a killed commit's copies" {
  with_album(() => {
    expect commit_with_pause(() => :kill) == 137
    ok(each("begin bob", "commit ann", "abort ann", "recover"))
    expect not has_drafts() and ok("recover") == ""
  })
}

test "a copy that's changed before its commit ends isn't published" {
  with_album(() => {
    expect commit_with_pause(() => {
      edit_keeping_time("studio/.drafts-1/3", "Ann's A")
      :cont
    }) == 0

    expect contents_of(cover) == "Ann's a"
  })
}

test "a commit keeps what's saved over a picture after it has read that" {
  with_album(() => {
    ok("begin ann")
    ok(each("replace ann smith card/ann.jpg --as a.jpg", "remove ann smith/a.jpg"))
    committer = start_stalled("commit ann", at: "studio/records/1")
    if each(false, true) {
      save_over(cover, "first A")
    } else {
      edit_keeping_time(cover, "first A")
    }

    end_stall()
    expect committer.wait_for_exit(10s) == 0
    expect contents_of("studio/found/1/pictures/smith/a.jpg") == "first A"
  })
}

test "with any amount of room, a commit leaves whole pictures and no copy behind" {
  with_album(() => {
    large = "x".repeat(3000)
    write_file("card/large.jpg", large)
    all_ok(["begin ann", "replace ann smith card/large.jpg --as a.jpg"])
    ok("attach ann smith card/large.jpg")
    room = each(0..=16) * 500
    main_host().edit_disk(disk => disk.free_bytes = room)
    is_committed = photos("commit ann").exit_code == 0
    main_host().edit_disk(disk => disk.free_bytes = 100_000)

    expect picture("smith/a.jpg") == if is_committed { large } else { "first a" }
    expect contents_of(cover) == "first a" or (is_committed and contents_of(cover) == large)
    expect (contents_of("studio/pictures/smith/large.jpg") else large) == large
    expect not has_drafts() and not files_in("studio/vault").has("link")
    ok("commit ann")
    expect contents_of(cover) == large and ok("recover") == ""
  })
}
