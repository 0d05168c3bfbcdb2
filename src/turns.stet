// The store's lock, which readers share and a writer has alone. The system lets a new reader past a
// waiting writer, so two empty folders are locked on the way in to make them take turns.
import io

// A writer closes this while it waits for the readers who are in. A reader holds it open while it
// waits for a writer, and so goes ahead of the next.
pub const gate: Str = ".turns"

// Only the writer who holds this goes to the gate, or they could keep it closed between them.
pub const queue: Str = ".turns/writers"

pub type Lock { store: io.Lock, place_in_queue: io.Lock? = none }

pub fn lock_to_read(top: io.Folder) -> Lock {
  _gate = lock_if_possible(top, gate, shared: true)
  Lock { store: top.lock(shared: true) }
}

pub fn lock_to_write(top: io.Folder) -> Lock {
  place_in_queue = lock_if_possible(top, queue)
  _gate = lock_if_possible(top, gate)
  Lock { store: top.lock(), place_in_queue }
}

// The folders only decide who goes next, so a command goes on without them, as on a full disk.
pub fn make_folders(top: io.Folder) {
  top.make_folders(queue, durable: false) catch _ {}
}

fn lock_if_possible(top: io.Folder, path: Str, shared: Bool = false) -> io.Lock? {
  some(top.subfolder(path).lock(shared: shared)) catch _ { none }
}
