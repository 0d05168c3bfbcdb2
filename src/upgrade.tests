// Stores from older builds, which put hard links to the vault in pictures/ and found/.
import server/scenarios { CommandResult, main_host, power_loss }
import ./studio {
  all_ok, chmod, contents_of, cover, edit_all_outside_vault, edit_keeping_time, files_in,
  is_read_only, make_hard_link, ok, photos, picture, with_album,
}

with scenarios

const updated_a: Str = "finished: updated pictures/smith/a.jpg\n"
const updated_b: Str = "finished: updated pictures/smith/b.jpg\n"

fn with_linked_album(scene: fn()) {
  with_album(() => {
    make_hard_link(cover, "studio/vault/1")
    make_hard_link("studio/pictures/smith/b.jpg", "studio/vault/2")
    ok("begin reader")
    scene()
  })
}

fn expect_protection() {
  edit_all_outside_vault()
  expect picture("smith/a.jpg -s reader") == "first a"
  expect picture("smith/b.jpg -s reader") == "first b"
}

test "recovery protects each linked picture, and says so once" {
  with_linked_album(() => {
    chmod(cover, each(0o444, 0o644))
    expect ok(each("recover", "recover --quick")) == updated_a + updated_b
    expect ok("recover") == ""
    expect contents_of(cover) == "first a" and is_read_only(cover)
    expect_protection()
  })
}

test "an older build's pending rename ends with a copy, even if its link was made" {
  with_linked_album(() => {
    all_ok(["begin ann", "replace ann smith card/ann.jpg --as a.jpg"])
    main_host().edit_disk(disk => disk.denied = [cover])
    expect photos("commit ann").exit_code == 0
    main_host().edit_disk(disk => disk.denied = [])
    make_hard_link(each("studio/vault/link", cover), "studio/vault/3")

    expect ok("recover --quick") == updated_a + updated_b
    expect_protection()
    expect picture("smith/a.jpg") == "Ann's a"
  })
}

test "recovery cuts off a link to any version, wherever it is" {
  with_linked_album(() => {
    all_ok(["begin s", "remove s smith/a.jpg", "commit s"])
    all_ok(["begin ann", "attach ann smith card/ann.jpg"])
    path = each("studio/found/1/vault/x", "studio/pictures/smith/renamed.jpg")
    make_hard_link(path, "studio/vault/{each(1..=3)}")
    expect photos("recover --quick").stdout.lines()[1..] == updated_b.lines()[..]
    expect_protection()
    expect picture("smith/ann.jpg -s ann") == "Ann's a"
  })
}

test "a linked picture that was edited is reported as lost, and not as updated" {
  with_linked_album(() => {
    edit_keeping_time(cover, "first A")
    expect photos(each("recover", "recover --quick")) == CommandResult {
      exit_code: 4,
      stdout: "tampering: vault/1, a version of smith/a.jpg, was changed or removed\n" + updated_b,
    }

    expect contents_of(cover) == "first A"
  })
}

test "with no room for the copies, recovery says so, and the next one makes them" {
  with_linked_album(() => {
    main_host().edit_disk(disk => disk.free_bytes = 3)
    expect photos("recover").exit_code == 5 and files_in("studio/vault") == ["1", "2"]
    main_host().edit_disk(disk => disk.free_bytes = 1000)
    expect ok("recover") == updated_a + updated_b
  })
}

test "whatever fails in that recovery, the next one protects the pictures, and finds no tampering" {
  set_time_limit(120s)
  with_linked_album(() => {
    _ = simulate(() => photos("recover"))
    if each(false, true) { power_loss() }
    ok("recover")
    power_loss()
    expect contents_of(cover) == "first a" and files_in("studio/vault") == ["1", "2"]
    expect_protection()
  })
}
