// Helpers for the tests that run the real command on a simulated machine. Its store is `studio`.
import file_details
import io
import system { any_path }
import server/scenarios {
  CommandResult, HostProcess, main_host, read_file, run_command, start_command, wait, write_file,
}
import ./main
import ./problems { Damage, Refusal }
import ./store { Store }

// The first picture that `with_album` publishes.
pub const cover: Str = "studio/pictures/smith/a.jpg"

// Runs a scene on a machine that has a few pictures on a card, and no store yet.
pub fn with_machine(scene: fn()) {
  files: [(Str, [u8])] = [
    ("card/a.jpg", "first a"),
    ("card/b.jpg", "first b"),
    ("card/ann.jpg", "Ann's a"),
    ("card/bob.jpg", "Bob's a"),
  ]
  scenarios.run(main.main, autostart: false, files: files, scene)
}

pub fn with_empty_store(scene: fn()) {
  with_machine(() => {
    ok("init")
    scene()
  })
}

// Commit 1 of this store adds the album smith, with a.jpg and b.jpg in the vault as 1 and 2.
pub fn with_album(scene: fn()) {
  with_empty_store(() => {
    all_ok(["begin s", "create s smith", "attach s smith card/a.jpg card/b.jpg", "commit s"])
    scene()
  })
}

// Commit 2 adds the album jones, with c.jpg in the vault as 3.
pub fn with_two_albums(scene: fn()) {
  with_album(() => {
    write_file("card/c.jpg", "first c")
    all_ok(["begin s", "create s jones", "attach s jones card/c.jpg", "commit s"])
    scene()
  })
}

pub fn photos(command: Str) -> CommandResult { run_command("studio {command}") }

// Runs a command that has to succeed with no warning, and returns what it printed.
pub fn ok(command: Str) -> ignorable Text {
  outcome = photos(command)
  expect (command, outcome.exit_code, outcome.stderr[..]) == (command, 0, "")
  outcome.stdout
}

pub fn failure(exit_code: Int, message: Str) -> CommandResult {
  CommandResult { exit_code, stderr: "photos: {message}\n" }
}

// Runs each command, all of which have to succeed.
pub fn all_ok(commands: [Str]) {
  for command in commands { ok(command) }
}

// What `get` saves when it's given these arguments.
pub fn picture(arguments: Str) -> Text? {
  ok("get {arguments} -o got")
  read_file("got")
}

// Starts a command, which has to be left waiting for a file at or below the path `at`. So is any
// other that uses one, until `end_stall`.
pub fn start_stalled(command: Str, at: Str) -> HostProcess {
  main_host().set_disk_fault(:stalled(at))
  process = start_command("studio {command}")
  expect (command, process.wait_for_exit(10s)) == (command, none)
  process
}

pub fn end_stall() { main_host().set_disk_fault(:ok) }

// Changes the store without a command's checks, as an older build may have.
pub fn edit_store(work: fn(edit Store) fails io.Error | Damage | Refusal) {
  main_host().run_function(() => {
    {
      var turn = store.open_to_write("studio")
      work(edit turn)
    } catch _ {
      panic("couldn't edit the store")
    }
  })
}

// The helpers below go through the file system, as another program would. A scene's own
// `read_file` and `write_file` know a hard-linked file by only one of its names.
fn outsider<R: Owned>(act: fn() -> R fails io.Error) -> R {
  main_host().run_function(() => act() catch e { panic("{e}") })
}

// The paths of all the files below a folder, relative to it, in order.
pub fn files_in(folder: Str) -> List<Text> {
  outsider(() => {
    if not io.exists(any_path(folder)) { return [] }
    entries = io.walk(any_path(folder), _ => true)
    entries.filter(entry => entry.stat.kind is not :folder).map(entry => entry.name).sorted()
  })
}

pub fn contents_of(path: Str) -> Text? {
  outsider(() => if io.exists(any_path(path)) { some(io.read_text(any_path(path))) } else { none })
}

// Each file in pictures/, with its contents.
pub fn gallery() -> List<Text> {
  files_in("studio/pictures").map(path => "{path}: {contents_of("studio/pictures/{path}") else ""}")
}

pub fn is_read_only(path: Str) -> Bool {
  outsider(() => file_details.metadata(any_path(path), follow: false))?.mode == 0o444
}

pub fn chmod(path: Str, mode: u16) { outsider(() => file_details.chmod(any_path(path), mode)) }

pub fn delete(path: Str) { outsider(() => io.remove_tree(any_path(path))) }

// Puts a new file at the name, as most editors do.
pub fn save_over(path: Str, text: Str) {
  delete(path)
  outsider(() => io.save(any_path(path), text))
}

// Moves what's at a path to `moved`, and leaves a symbolic link to it. `target` is the link's text.
pub fn move_behind_link(path: Str, moved: Str, target: Str) {
  outsider(() => {
    io.rename(any_path(path), any_path(moved))
    file_details.make_symlink(any_path(target), any_path(path))
  })
}

pub fn make_link(path: Str, target: Str) {
  outsider(() => file_details.make_symlink(any_path(target), any_path(path)))
}

// Makes `path` another name of the file `original`.
pub fn make_hard_link(path: Str, original: Str) {
  delete(path)
  outsider(() => {
    io.make_folders(any_path(path.cut_last('/').0))
    file_details.make_hard_link(any_path(original), any_path(path))
    io.sync_parent(any_path(path))
  })
}

// Writes into the file itself, a second after whatever came before.
pub fn edit_in_place(path: Str, text: Str) {
  wait(1s)
  outsider(() => {
    file_details.chmod(any_path(path), 0o644)
    file = io.open_to_write(any_path(path))
    file.resize(0)
    file.add(text)
    file.sync()
  })
}

// Edits in place every file in pictures/ and found/.
pub fn edit_all_outside_vault() {
  for folder in ["studio/pictures", "studio/found"] {
    for name in files_in(folder) { edit_in_place("{folder}/{name}", "retouched") }
  }
}

// Edits in place, and then puts the modification time back, as a tool that fixes tags may.
pub fn edit_keeping_time(path: Str, text: Str) {
  before = outsider(() => io.stat(any_path(path))) else panic("no {path}")
  edit_in_place(path, text)
  outsider(() => file_details.set_times(any_path(path), before.modified, before.modified))
}
