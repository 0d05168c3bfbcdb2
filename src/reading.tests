import server/scenarios { read_file, write_file }
import ./studio { delete, edit_in_place, failure, photos, with_album }

with scenarios

test "a picture that was tampered with is never handed out" {
  with_album(() => {
    write_file("got", "what was here")
    edit_in_place("studio/vault/1", each("first A", "", "first a, and more"))
    delete("studio/vault/2")
    expect photos("get smith/a.jpg -o got") == failure(4, "vault/1 was changed outside the engine")
    expect photos("get smith/b.jpg -o got") == failure(4, "vault/2 was removed outside the engine")
    expect read_file("got") == "what was here"
  })
}

test "get needs a picture, and won't write into the store" {
  with_album(() => {
    expect photos("get smith -o got") == failure(1, "smith is an album, and not a picture")
    expect photos("get smith/a.jpg -o studio/catalog")
      == failure(1, "the output can't be inside the store")
  })
}
