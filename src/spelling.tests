import server/scenarios { CommandResult, main_host, start_command, write_file }
import ./studio { all_ok, failure, files_in, ok, photos, with_album, with_empty_store }

with scenarios

test "a picture can't be attached beside one whose name differs only in case" {
  with_empty_store(() => {
    all_ok(["begin ann", "create ann smith", "attach ann smith card/a.jpg --as vows.jpg"])
    expect photos("attach ann smith card/b.jpg --as VOWS.JPG")
      == failure(1, "smith/VOWS.JPG differs only in case from smith/vows.jpg")
  })
}

fn clash(address: Str, other: Str) -> CommandResult {
  failure(1, "{address} differs only in case from {other}")
}

test "a twin of a name that's seen, reserved or committed since is refused" {
  with_album(() => {
    all_ok(["begin ann", "begin bob", "create bob Jones", "attach bob smith card/bob.jpg"])
    ok(each("status", "commit bob", "set ann smith/a.jpg caption Vows", "set ann smith title Vows"))
    before = (files_in("studio"), ok("list -s ann"), ok("show smith -s ann"))
    expect photos("create ann Smith") == clash("Smith", "smith")
    expect photos("create ann jones") == clash("jones", "Jones")
    for (name, other) in [("A.jpg", "a.jpg"), ("bob.JPG", "bob.jpg")] {
      expect photos("attach ann smith card/ann.jpg --as {name}")
        == clash("smith/{name}", "smith/{other}")
    }

    write_file("card/ANN.jpg", "another")
    expect photos("attach ann smith card/ann.jpg card/ANN.jpg")
      == clash("smith/ANN.jpg", "smith/ann.jpg")
    expect (files_in("studio"), ok("list -s ann"), ok("show smith -s ann")) == before
  })
}

test "a twin of a name that's being copied is refused" {
  with_album(() => {
    all_ok(["begin ann", "begin bob"])
    write_file("ANN.JPG", "another")
    main_host().set_disk_fault(:stalled("card"))
    copier = start_command("studio attach ann smith card/ann.jpg")
    expect copier.wait_for_exit(10s) is none
    expect photos("attach {each("ann", "bob")} smith ANN.JPG")
      == clash("smith/ANN.JPG", "smith/ann.jpg")
    main_host().set_disk_fault(:ok)
    expect copier.wait_for_exit(10s) == 0
  })
}

test "a removed name can't be put back beside the twin that took its place" {
  with_album(() => {
    all_ok(["begin ann", "remove ann smith/a.jpg", "attach ann smith card/ann.jpg --as A.JPG"])
    expect photos("attach ann smith card/a.jpg") == clash("smith/a.jpg", "smith/A.JPG")
    all_ok(["remove ann smith", "create ann SMITH"])
    expect photos("create ann smith") == clash("smith", "SMITH")
  })
}

test "names are looked up exactly, and other letters and other albums aren't compared" {
  with_album(() => {
    all_ok(["begin ann", "create ann é", "create ann É", "attach ann é card/a.jpg --as A.JPG"])
    expect photos("replace ann smith card/a.jpg --as A.JPG")
      == failure(1, "there's no record smith/A.JPG")
    ok("commit ann")
    expect photos("show SMITH") == failure(1, "there's no record SMITH")
  })
}
