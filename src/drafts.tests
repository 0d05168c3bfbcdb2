// A commit's work on its pictures, which mustn't hold up other commands.
import server/scenarios { main_host, start_command }
import ./studio { all_ok, chmod, contents_of, files_in, with_album }

with scenarios

test "a commit opens no picture while it has the store locked" {
  with_album(() => {
    if each(false, true) { all_ok(["begin reader"]) }
    all_ok(["begin ann", "replace ann smith card/ann.jpg --as a.jpg", "remove ann smith/b.jpg"])
    all_ok(["attach ann smith card/bob.jpg"])
    main_host().edit_disk(disk => disk.ignores_modes = true)
    for folder in ["studio/vault", "studio/pictures"] {
      for name in files_in(folder) { chmod("{folder}/{name}", 0) }
    }

    // It reads the album's page once it has the lock. From then on, no picture can be opened.
    main_host().set_disk_fault(:stalled("studio/records/1"))
    committer = start_command("studio commit ann")
    expect committer.wait_for_exit(10s) is none
    main_host().edit_disk(disk => disk.ignores_modes = false)
    main_host().set_disk_fault(:ok)
    expect committer.wait_for_exit(10s) == 0
    expect committer.stderr() == ""

    main_host().edit_disk(disk => disk.ignores_modes = true)
    expect files_in("studio/pictures") == ["smith/a.jpg", "smith/bob.jpg"]
    expect contents_of("studio/pictures/smith/a.jpg") == "Ann's a"
  })
}
