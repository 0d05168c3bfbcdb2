// The names of albums, pictures, fields and sessions.
import bytes { Bytes }
import system

// An album's name is a folder's and a picture's is a file's, so the file system sets these limits.
const max_name_bytes = 255

// Control characters are left out so that a listing has one name on each line.
pub type Name = Text
  where is_name(it), "must be 1 to 255 bytes with no slash or control character, and not . or .."

fn is_name(text: Str) -> Bool {
  1 <= system.raw_name_bytes(text).size <= max_name_bytes
    and text != "."
    and text != ".."
    and text.bytes.all(byte => byte != '/' and byte >= ' ' and byte != 0x7f)
}

// Names a record: an album's own, as in `smith`, or a picture's, as in `smith/cover.jpg`.
pub data Address { album: Name, picture: Name? = none }

pub Address is Bytes

pub Address is Shown, FromText {
  misfit = "must be ALBUM or ALBUM/PICTURE"

  fn text(self) -> Text {
    if @picture is some(picture) { "{@album}/{picture}" } else { @album }
  }

  fn read(text: Str) -> Address? {
    (first, rest) = text.cut('/')
    album = try Name.of(first)
    second = rest else return Address { album }
    Address { album, picture: try Name.of(second) }
  }
}

// The address of the album's own record.
pub fn Address.owner(self) -> Address { Address { album: @album } }

test "an address reads back from its text" (address: Address) {
  expect Address.read("{address}") == address
}

test "an address can't lead out of its folder" {
  text = each("", "/", "a/", "/a", "a/b/c", "..", "a/..", "../a", "./a", "a\nb", "x".repeat(256))
  expect Address.read(text) is none
}
