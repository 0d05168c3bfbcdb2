// Kills, power cuts and disk errors at each file operation of each command, and commands that race.
import tasks
import server/scenarios { check_concurrent, power_loss, read_file, start_command }
import ./studio {
  all_ok, contents_of, delete, files_in, gallery, ok, photos, picture, save_over, with_album,
}

with scenarios

// Ann has staged one of each kind of change, across two albums.
fn with_anns_changes(scene: fn()) {
  with_album(() => {
    all_ok(["begin ann", "replace ann smith card/ann.jpg --as a.jpg", "remove ann smith/b.jpg"])
    all_ok(["create ann jones", "attach ann jones card/bob.jpg"])
    scene()
  })
}

const gallery_before: List<Text> = ["smith/a.jpg: first a", "smith/b.jpg: first b"]
const gallery_after: List<Text> = ["jones/bob.jpg: Bob's a", "smith/a.jpg: Ann's a"]

fn expect_originals() {
  expect read_file("card/ann.jpg") == "Ann's a" and read_file("card/bob.jpg") == "Bob's a"
}

test "whatever fails in a commit, recovery leaves all of it or none, and finds no tampering" {
  set_time_limit(120s)
  with_anns_changes(() => {
    ok("begin reader")
    outcome = simulate(() => photos("commit ann"))
    if each(false, true) { power_loss() }

    // Sessions read the right bytes even before any recovery.
    is_committed = ok("list") == "jones\nsmith\n"
    expect is_committed or outcome.exit_code != 0
    expect picture("smith/a.jpg") == if is_committed { "Ann's a" } else { "first a" }
    expect picture("smith/a.jpg -s reader") == "first a"
    expect picture("smith/b.jpg -s reader") == "first b"

    ok("recover --abort-sessions")
    power_loss()
    expect gallery() == if is_committed { gallery_after } else { gallery_before }
    expect files_in("studio/vault").join(" ") == if is_committed { "3 4" } else { "1 2" }
    expect ok("recover") == ""
    expect_originals()
  })
}

test "whatever fails in a commit, repeating it commits once" {
  set_time_limit(120s)
  with_anns_changes(() => {
    _ = simulate(() => photos("commit ann"))
    expect ok("commit ann") == "committed 2\n"
    power_loss()
    expect gallery() == gallery_after
    expect files_in("studio/vault") == ["3", "4"]
    ok("recover")
  })
}

test "whatever fails in a commit that skips, repeating it lists the same and commits the rest" {
  set_time_limit(120s)
  with_anns_changes(() => {
    all_ok(["begin bob", "set bob smith/a.jpg stars 5", "commit bob"])
    outcome = simulate(() => photos("commit ann --skip-conflicts"))
    if each(false, true) { power_loss() }

    // Nothing is skipped until the rest is committed.
    is_committed = ok("list") == "jones\nsmith\n"
    expect is_committed or outcome.exit_code != 0
    if not is_committed { expect picture("smith/a.jpg -s ann") == "Ann's a" }

    expect ok("commit ann --skip-conflicts") == "skipped smith/a.jpg\ncommitted 3\n"
    power_loss()
    expect gallery() == ["jones/bob.jpg: Bob's a", "smith/a.jpg: first a"]
    expect files_in("studio/vault") == ["1", "4"]
    ok("recover")
  })
}

test "whatever fails in an attach, all of its files are staged or none, and nothing is left over" {
  set_time_limit(120s)
  with_album(() => {
    ok("begin ann")
    outcome = simulate(() => photos("attach ann smith card/ann.jpg card/bob.jpg"))
    if each(false, true) { power_loss() }

    ok("commit ann")
    power_loss()
    is_staged = gallery() != gallery_before
    expect is_staged or outcome.exit_code != 0
    if is_staged {
      expect gallery()[1..]
        == ["smith/ann.jpg: Ann's a", gallery_before[1], "smith/bob.jpg: Bob's a"]
    }

    expect files_in("studio/vault").size == gallery().size
    ok("recover")
    expect_originals()
  })
}

test "whatever fails in an abort, the pictures and the originals are untouched" {
  set_time_limit(120s)
  with_anns_changes(() => {
    _ = simulate(() => photos("abort ann"))
    ok("abort ann")
    power_loss()
    expect gallery() == gallery_before and files_in("studio/vault") == ["1", "2"]
    expect ok("recover") == ""
    expect_originals()
  })
}

test "whatever fails in a recovery, the next one mends the pictures and keeps the outside file" {
  set_time_limit(120s)
  with_album(() => {
    save_over("studio/pictures/smith/a.jpg", "outside")
    delete("studio/vault/2")
    _ = simulate(() => photos("recover"))
    expect photos("recover").exit_code == 4
    expect gallery() == gallery_before and picture("smith/b.jpg") == "first b"
    expect contents_of("studio/found/1/pictures/smith/a.jpg") == "outside"
  })
}

test "whatever fails in a commit, the last good copy of a picture that a session sees survives" {
  set_time_limit(120s)
  with_album(() => {
    all_ok(["begin reader", "begin ann", "replace ann smith card/ann.jpg --as a.jpg"])
    save_over("studio/vault/1", "outside")
    _ = simulate(() => photos("commit ann"))
    expect photos("recover").exit_code == 4
    power_loss()
    expect picture("smith/a.jpg -s reader") == "first a"
    expect contents_of("studio/found/1/vault/1") == "outside"
  })
}

test "whatever fails in an export, its folder is whole or isn't there" {
  set_time_limit(120s)
  with_anns_changes(() => {
    outcome = simulate(() => photos("export ann smith -o album"))
    power_loss()
    is_there = files_in("album") != []
    expect is_there or outcome.exit_code != 0
    if is_there {
      expect files_in("album") == ["pictures/a.jpg", "records.jsonl"]
      expect contents_of("album/pictures/a.jpg") == "Ann's a"
      expect contents_of("album/records.jsonl") == ok("show smith -s ann")
    }
  })
}

test "a command that has changed the store doesn't fail for lost output" {
  with_anns_changes(() => {
    command = each("begin bob", "commit ann", "recover --abort-sessions")
    process = start_command("studio {command}")
    process.close_output()
    expect process.wait_for_exit(10s) == 0
    expect process.stderr().starts_with("photos: standard output: ")
  })
}

// The commands that show all of the records, for each viewer.
fn reads() -> List<Text> {
  viewers = ["", "-s ann", "-s bob"]
  commands = viewers.flat_map(viewer => ["studio show smith {viewer}", "studio list {viewer}"])
  commands + ["studio status"]
}

table Racer   | command: Str {
  commit_ann  | "studio commit ann"
  commit_bob  | "studio commit bob"
  skip_ann    | "studio commit ann --skip-conflicts"
  skip_bob    | "studio commit bob --skip-conflicts"
  abort_ann   | "studio abort ann"
  attach_ann  | "studio attach ann smith card/a.jpg --as c.jpg"
  attach_bob  | "studio attach bob smith card/b.jpg --as c.jpg"
  attach_twin | "studio attach bob smith card/b.jpg --as C.JPG"
  remove_ann  | "studio remove ann smith"
  show        | "studio show smith"
}

test "two commands at once act as if one ran after the other" (first: Racer, second: Racer) {
  set_time_limit(120s)
  with_anns_changes(() => {
    all_ok(["begin bob", "replace bob smith card/bob.jpg --as a.jpg"])
    check_concurrent(first.command, second.command, reads: reads(), busy: ["still copying"])
  })
}

test "when three retouchers replace a picture at once, just one of them commits" {
  set_time_limit(120s)
  with_album(() => {
    names = ["ann", "bob", "b"]
    for name in names { ok("begin {name}") }
    codes = simulate(only: [], () => tasks.map_index(3, index => {
      ok("replace {names[index]} smith card/{names[index]}.jpg --as a.jpg")
      photos("commit {names[index]}").exit_code
    }))

    expect codes.sorted() == [0, 3, 3]
    winner = names[codes.find(0) else panic("one has committed")]
    expect picture("smith/a.jpg") == read_file("card/{winner}.jpg")
    expect ok("recover") == "" and files_in("studio/vault").size == 2
  })
}

test "when three retouchers skip conflicts at once, each change is either committed or listed" {
  set_time_limit(120s)
  with_album(() => {
    names = ["ann", "bob", "b"]
    for name in names {
      all_ok(["begin {name}", "replace {name} smith card/{name}.jpg --as a.jpg"])
      ok("attach {name} smith card/{name}.jpg --as by-{name}")
    }

    printed = simulate(only: [], () => tasks.map_index(3, index => {
      ok("commit {names[index]} --skip-conflicts")
    }))

    expect printed.sorted() == [
      "committed 2\n",
      "skipped smith/a.jpg\ncommitted 3\n",
      "skipped smith/a.jpg\ncommitted 4\n",
    ]
    winner = names[printed.find("committed 2\n") else panic("one was first")]
    expect picture("smith/a.jpg") == read_file("card/{winner}.jpg")
    for name in names {
      expect picture("smith/by-{name}") == read_file("card/{name}.jpg")
    }

    expect ok("recover") == "" and files_in("studio/vault").size == 5
  })
}

test "a move's commit and another command at once act as if one ran after the other" {
  set_time_limit(120s)
  with_album(() => {
    all_ok(["begin ann", "move ann smith/a.jpg smith/b.jpg smith/b.jpg smith/c.jpg"])
    all_ok(["begin bob", "move bob smith jones"])
    other = each("commit bob", "commit ann", "move ann smith/c.jpg smith/a.jpg", "recover")
    check_concurrent("studio commit ann", "studio {other}", reads: reads() + ["studio recover"])
  })
}
