// Helpers for the tests that run the real command on a simulated machine. Its store is `studio`.
import server/scenarios { CommandResult, main_host, read_file, run_command }
import ./main

// Runs a scene on a machine that has a few pictures on a card, and no store yet.
pub fn with_machine(scene: fn()) {
  files: [(Str, [u8])] = [
    ("card/a.jpg", "first a"),
    ("card/b.jpg", "first b"),
    ("card/ann.jpg", "Ann's a"),
    ("card/bob.jpg", "Bob's a"),
  ]
  scenarios.run(main.main, autostart: false, files: files, scene)
}

pub fn with_empty_store(scene: fn()) {
  with_machine(() => {
    ok("init")
    scene()
  })
}

// Commit 1 of this store adds the album smith, with a.jpg and b.jpg in the vault as 1 and 2.
pub fn with_album(scene: fn()) {
  with_empty_store(() => {
    all_ok(["begin s", "create s smith", "attach s smith card/a.jpg card/b.jpg", "commit s"])
    scene()
  })
}

pub fn photos(command: Str) -> CommandResult { run_command("studio {command}") }

// Runs a command that has to succeed with no warning, and returns what it printed.
pub fn ok(command: Str) -> ignorable Text {
  outcome = photos(command)
  expect (command, outcome.exit_code, outcome.stderr[..]) == (command, 0, "")
  outcome.stdout
}

pub fn failure(exit_code: Int, message: Str) -> CommandResult {
  CommandResult { exit_code, stderr: "photos: {message}\n" }
}

// Runs each command, all of which have to succeed.
pub fn all_ok(commands: [Str]) {
  for command in commands { ok(command) }
}

// What `get` saves when it's given these arguments.
pub fn picture(arguments: Str) -> Text? {
  ok("get {arguments} -o got")
  read_file("got")
}

// The paths of all the files below a folder, relative to it, in order.
pub fn files_in(folder: Str) -> List<Text> {
  paths = main_host().edit_disk(disk => disk.files.keys())
  paths.filter_map(path => path.strip_prefix("{folder}/").map(below => Text(below))).sorted()
}
