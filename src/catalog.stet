// The root of a store's state. Replacing the saved catalog is the one step that changes a store.
import bytes { Bytes }

// Commits are numbered from 1. A snapshot is named by the last commit that it includes.
pub type Commit = Int where it >= 0

pub type Catalog { pub readonly head: Commit = 0 }

pub Catalog is Bytes { is_saved = true }

pub fn Catalog.new() -> Catalog { Catalog {} }
