// Twins are names that differ only in the case of A to Z. A disk that ignores case has room for
// just one of them, so no new pair is allowed on any disk.
import ./names { Address }
import ./problems { Refusal }
import ./records { Changes }

// Albums are compared with albums, and pictures with those of their own album.
spec fn are_twins(one: Address, other: Address) -> Bool {
  one != other and match (one.picture, other.picture) {
    (none, none) => one.album.lower_ascii() == other.album.lower_ascii()
    (some(first), some(second)) =>
      one.album == other.album and first.lower_ascii() == second.lower_ascii()
    else => false
  }
}

// What twins have in common.
data Folded { album: Text, picture: Text? }

fn fold(address: Address) -> Folded {
  picture = address.picture else return Folded { album: address.album.lower_ascii(), picture: none }
  Folded { album: address.album, picture: picture.lower_ascii() }
}

// Fails if one of `added` has a twin in `others`.
pub fn check_no_twins(added: [Address], others: [Address]) {
  claim succeeds == every one in added {
    every other in others { not are_twins(one, other) }
  }

  var spellings = Map<Folded, List<Address>>()
  for at, address in added {
    invariant every key: Folded, one: Address {
      (spellings.get(key) is some(alike) and alike.has(one))
        == (added[..at].has(one) and fold(one) == key)
    }

    spellings.get_or_insert(fold(address), []).push(address)
  }

  for other in others {
    alike = spellings.get(fold(other)) else continue
    for address in alike {
      if address != other { fail Refusal.differs_in_case(address, other) }
    }
  }
}

// Pairs each of `added` with each of its twins in `others`.
pub fn twins(added: [Address], others: [Address]) -> List<(Address, Address)> {
  spellings = added.group_by(address => fold(address))
  var pairs = List<(Address, Address)>()
  for other in others {
    for address in spellings.get(fold(other)) else continue {
      if address != other { pairs.push((address, other)) }
    }
  }

  pairs
}

spec fn is_left(committed: Set<Address>, changes: Changes, address: Address) -> Bool {
  if changes.get(address) is some(change) {
    change.after is not none
  } else {
    committed.has(address)
  }
}

// Fails if a commit of the changes would make a pair of twins that isn't committed already.
pub fn check_no_new_twins(committed: Set<Address>, changes: Changes) {
  claim succeeds == every one: Address, other: Address {
    if are_twins(one, other)
        and is_left(committed, changes, one)
        and is_left(committed, changes, other) {
      committed.has(one) and committed.has(other)
    }
  }

  var left = copy committed
  for address, change in changes {
    if change.after is none { left.swap_remove(address) } else { left.add(address) }
  }

  prove every address: Address { left.has(address) == is_left(committed, changes, address) }
  prove every one: Address, other: Address { are_twins(one, other) == are_twins(other, one) }
  names = left.keys()
  added = names.filter(address => not committed.has(address))
  prove every address: Address {
    names.has(address) == left.has(address)
      and added.has(address) == (left.has(address) and not committed.has(address))
  }

  check_no_twins(added, names)
}

// Some addresses and their albums', by the path that each has on a disk that ignores case.
pub type Spellings { by_path: Map<Text, List<Address>> }

pub fn Spellings.of(addresses: [Address]) -> Spellings {
  var by_path = Map<Text, List<Address>>()
  for address in addresses {
    for at in [address, address.owner()] {
      by_path.get_or_insert("{at}".lower_ascii(), []).push_unique(at)
    }
  }

  Spellings { by_path }
}

// Those that would share this address's path.
pub fn Spellings.others(self, address: Address) -> List<Address> {
  alike = @by_path.get("{address}".lower_ascii()) else return []
  alike.filter(other => other != address)
}

// Whether one of them spells this picture or its album in another way.
pub fn Spellings.clashes_with(self, address: Address) -> Bool {
  not (@others(address).is_empty() and @others(address.owner()).is_empty())
}
