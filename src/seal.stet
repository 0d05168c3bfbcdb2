// The frame around the catalog's file: a header, a SHA-256 digest, and then the contents. A page
// needs none, since the catalog has its digest.
import sha256

const header: Str = "photos store 1\n"
const digest_size = 32

pub fn seal(contents: [u8]) -> List<u8> { concat([header, sha256.sha256(contents), contents]) }

// Returns the contents, or none if the file isn't exactly what `seal` wrote.
pub fn unseal(file: [u8]) -> [u8]? {
  rest = try file.strip_prefix(header)
  if rest.size < digest_size { return none }
  contents = rest[digest_size..]
  if sha256.sha256(contents)[..] != rest[..digest_size] { return none }
  contents
}

test "what's sealed reads back" (contents: List<u8>) {
  expect unseal(seal(contents)) == contents[..]
}

test "any changed byte or lost ending is noticed" {
  var file = seal("records")
  at = each(0..file.size)
  expect unseal(file[..at]) is none
  file[at] ^= 1
  expect unseal(file) is none
}
