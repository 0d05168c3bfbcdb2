import server/scenarios
import ./studio { all_ok, failure, photos, with_empty_store }

with scenarios

test "a picture can't be attached beside one whose name differs only in case" {
  with_empty_store(() => {
    all_ok(["begin ann", "create ann smith", "attach ann smith card/a.jpg --as vows.jpg"])
    expect photos("attach ann smith card/b.jpg --as VOWS.JPG")
      == failure(1, "smith/VOWS.JPG differs only in case from smith/vows.jpg")
  })
}
