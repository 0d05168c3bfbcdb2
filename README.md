# photos

`photos` keeps a wedding studio's album records and picture files from drifting apart. You attach,
replace, move and remove pictures in a *session*, and then commit all of those changes or none. Each
session sees the store as it was when the session began, which is its *snapshot*. So retouchers can
work while an album is exported, and an old picture is kept for as long as a session can see it.

## Getting started
Build the program with `stet build`, which writes tmp/main, and put that on your PATH as `photos`.
Each example on this page makes its own store, so you can run any of them in an empty folder.

This one imports a picture. Ann and Bob then both retouch it, while the original goes to print.
```sh
echo original > vows.jpg; echo "Ann's" > ann.jpg; echo "Bob's" > bob.jpg

photos studio init
photos studio begin import
photos studio create import smith
photos studio set import smith title "The Smiths' wedding"
photos studio attach import smith vows.jpg
photos studio commit import                # prints "committed 1"

photos studio begin print
photos studio begin ann
photos studio begin bob
photos studio replace ann smith ann.jpg --as vows.jpg
photos studio replace bob smith bob.jpg --as vows.jpg
photos studio commit ann
photos studio commit bob                   # exits with 3, since Ann was first

cat studio/pictures/smith/vows.jpg         # prints "Ann's"
photos studio export print smith -o album
cat album/pictures/vows.jpg                # prints "original"
photos studio abort print                  # which lets the old picture go
photos studio recover                      # checks every file, and finds nothing to report
```
Your own files are only ever copied. Other programs can read the latest pictures in studio/pictures/.

## What's proved, and what's only tested
The proofs are about the engine's bookkeeping, and the order of its steps. These are the main rules
that are proved, and `stet prove --list-claims` gives them all exactly.
- **The first commit wins.** Once it has changed a record that's in another session's snapshot, that
  session can't commit a change to the record, whatever is committed in between.
- **A commit is checked first.** It's only recorded after its records are saved, and have passed the
  checks for conflicts, moved albums and names that differ only in case. That the saved records still
  have their fields is only tested.
- **Each change in a commit is either made or listed as skipped,** and never both. A committed picture
  that's only moved is skipped under both names or neither. Finding all of a moved album's names, the
  other reasons to skip, and that no more is skipped, are only tested.
- **An abort changes no album or other session,** and lists its own files for deletion.
- **A snapshot stays fixed.** No commit changes which version of an album a snapshot has, and no
  picture that anyone sees is listed for deletion. A committed one that's replaced or removed is
  listed once no snapshot has it. The step that deletes them removes only listed files.
- **No name is reserved for two sessions.** Refusing one that's committed, or that an outside file
  has, is only tested.
- **A move keeps each record's fields and file,** and doubles no picture. Working out the new names
  from its pairs is only tested.
- **A commit leaves a later session of the same name alone,** given that their ids differ. That they
  do, and that the commit goes by the id that it first read, is only tested.
- **Updating a name in pictures/ only overwrites or deletes a file that has passed a check** that it's
  a committed version. The check itself, and clearing up after a move, are only tested.

It's only tested that the commands give these rules the right records and files, and that the disk
ends up as the bookkeeping says. No proof covers a store that's partly restored from a backup.

Surviving crashes, finding and repairing tampering, taking turns and using an older build's store are
only tested too. The tests run this page's examples, and compare random sessions with a plain model,
even while an outsider changes the store's files. They try a kill, a power cut and disk errors at the
commands' file operations, fill the disk, put back backups, and race real processes.

As the program runs, it compares the records that it reads, and each picture that it hands out, with
a SHA-256 digest. The limits in package.stet deny any write outside the store and `--out`.

## Commands
Each command is `photos STORE COMMAND`, and any number may run at once. A RECORD is `ALBUM` or
`ALBUM/PICTURE`. Both kinds have text fields, and a picture's has a file. Put `--` before a name or a
value that could be taken for an option. Without it, `-h` just prints the help and exits with 0.

| Command | What it does |
|-|-|
| `init` | Makes a store in a new or empty folder |
| `begin SESSION` | Opens a session, under a name that you choose. It lasts until it's committed or aborted |
| `create SESSION ALBUM` | Adds an album |
| `attach SESSION ALBUM FILE... [--as NAME]` | Copies files in as new pictures, all or none, and reserves their names |
| `replace SESSION ALBUM FILE... [--as NAME]` | The same, for pictures that are there. They keep their fields |
| `set SESSION RECORD FIELD VALUE`, `unset SESSION RECORD FIELD` | Changes a field |
| `remove SESSION RECORD` | Removes a picture, or an album with its pictures |
| `move SESSION FROM TO [FROM TO]...` | Gives pictures, or albums with their pictures, new names, all or none. They keep their bytes and fields |
| `commit SESSION [--skip-conflicts]`, `abort SESSION` | Ends a session. If either is cut off, run it again. A conflict aborts the session, unless it's [skipped](#skipping-conflicts) |
| `list`, `show RECORD`, `get ALBUM/PICTURE -o FILE` | Reads the albums' names, records as lines of JSON, or a picture. They read the last commit, or with `-s SESSION` what that session sees |
| `export SESSION ALBUM -o FOLDER` | Makes a new folder with an album's pictures and records, whole or not at all |
| `status` | Shows the last commit, the open sessions and how many actions are pending |
| `recover [--quick] [--abort-sessions]` | Finishes or cancels what's pending, checks every file, and restores what it can. `--quick` trusts a picture's size and modification time |

The exit code is 0 for success, 1 for a refusal, 2 for a wrong command line, 3 for a conflict, 4 for
tampering, and 5 if a file couldn't be read or written. `recover` prints a `not checked:` line for each
folder that it can't list, and goes on. It then exits with 4 if it found tampering, and otherwise 5.

### Renumbering an album
This makes room for a new first picture, swaps two others, and corrects the album's name.
```sh
echo vows > 1.jpg; echo rings > 2.jpg; echo cake > 3.jpg
photos june init
photos june begin import
photos june create import smyth
photos june attach import smyth 1.jpg 2.jpg 3.jpg
photos june commit import

photos june begin ann
photos june move ann $(for n in 1 2 3; do echo smyth/$n.jpg smyth/$((n + 1)).jpg; done)
photos june move ann smyth/2.jpg smyth/3.jpg smyth/3.jpg smyth/2.jpg
photos june move ann smyth smith
photos june commit ann
ls june/pictures/smith         # prints "2.jpg", "3.jpg" and "4.jpg"
cat june/pictures/smith/3.jpg  # prints "vows"
```
The pairs of one command happen at once, and are all pictures or all albums. No record is
overwritten: a new name has to be one that `attach` or `create` would take once the FROMs were gone.
A move conflicts with another session's change to the same record, and an album's also with a
picture that's added to it. Older sessions go on reading the old names.

### Skipping conflicts
Here Ann retouches two pictures while Bob rates one of them, and she still commits the other.
```sh
echo vows > 1.jpg; echo rings > 2.jpg
photos july init
photos july begin import
photos july create import smith
photos july attach import smith 1.jpg 2.jpg
photos july commit import

echo retouched > 1.jpg; echo retouched > 2.jpg
photos july begin ann
photos july begin bob
photos july replace ann smith 1.jpg 2.jpg
photos july set bob smith/2.jpg stars 5
photos july commit bob                   # prints "committed 2"
photos july commit ann --skip-conflicts  # prints "skipped smith/2.jpg" and "committed 3"
cat july/pictures/smith/*                # prints "retouched" and "rings"
```
The option leaves out your change to each record that another session has changed or removed first,
and commits the rest in one transaction. It lists what it skipped, sorted by the names' bytes, and
exits with 0. If it skips everything, the number is the last commit's.

- A skipped record stays as the other session left it. No fields are merged, and your staged copy is
  deleted.
- A clash on an album's fields doesn't hold back changes to its pictures, unless you've moved it.
- A picture that you added to an album that's now gone is skipped.
- An album that you removed stays if another session has changed its fields, or changed or added
  pictures in it. It keeps only those pictures.
- A move is skipped under both of its names, so one clash skips a whole swap or shift.
- An album is moved whole or not at all. If its move is skipped, so are all your changes under its old
  name and its new one, made before the move or after. That includes removing pictures, moving them
  out, and removing an album to free the new name. NOTES.md has the details.

**Commit an album's move on its own.** If you replace 500 of its pictures in the same session, one
picture that somebody else has rated skips the move and all 500 replacements.

### Names that differ in case
Names are kept and looked up exactly as given. But `create`, `attach` and `move` refuse a new name
that differs only in the case of A to Z from another album's, or from another picture's in its album.
`X.JPG` may take the place of an `x.jpg` that's moved or removed, and likewise an album. Other letters
aren't compared, so `é.jpg` and `É.jpg` are both accepted. A disk that ignores case has room for just
one of those in pictures/. That clash is reported as tampering, though sessions read both rightly.

### Repeating a commit, and reusing a session's name
Once a commit is recorded, repeating it prints the same lines. **Repeat it with the same option.** If
`commit --skip-conflicts` was killed before it was recorded, a plain `commit` aborts the session on a
conflict, and the option can't bring that back.

A command acts on the session that has the name when it first reads the store. If the name is
begun again while a commit runs, that commit changes nothing and exits with 1. But one that starts
later, or is still waiting for its first turn, can't be told from a commit of the new session. So
before you begin a name again, wait for every command that you've started for it, or use a new name.

## Looking after a store
| In the store | What it holds |
|-|-|
| `catalog` | The sessions and their changes, each album's page, what's kept for snapshots, and the list of pending actions. Replacing this file is what commits |
| `last-commit-N` | The mark of the last commit, with digests that show if the catalog has been replaced by an older one |
| `records/N` | A page, which is one version of one album's records |
| `vault/N` | One version of one picture, whether it's staged, current or old. Sessions read these |
| `vault/link` | A copy that's being made with the store locked, before it's renamed into place |
| `pictures/ALBUM/NAME` | The last commit's pictures, for other programs to read. They're read-only copies, so no edit to one reaches a session |
| `.drafts-N/` | The copies that a running commit has made for pictures/ |
| `.moving/N` | A moved picture's copy, between its old name in pictures/ and its new one |
| `.turns/` | Just an empty folder, `writers`. Commands lock these two folders to take turns |
| `found/` | Outside files that were in the engine's way |

**Don't save into pictures/ while a commit is changing that name.** What you save there is normally
kept, in found/ if it's in the way. But a save in the moment between the engine's last look at a name
and its replacing or removing it is lost, as is a later write by a program that has the old file open.

**Don't let a tool replace a store's duplicate files with hard links.** An edit in place in pictures/
would then destroy the committed picture, until `recover` has cut them. No other command warns of this.

### Space
Each current picture takes its space twice, in vault/ and in pictures/. A version that's staged, or
is only kept for a snapshot, takes it once. A commit needs room for a second copy of all its new
pictures, even those that it then skips, before it frees any that they replace. A moved picture is
renamed in pictures/, and is only copied if one of its two files has been changed or removed.

### Putting a catalog back
A catalog that lacks any commit that the store has marked counts as older, however often you've gone
back. Other commands exit with 4 until `recover` has run, which reports it and exits with 4 too. The
missing commits' pages stay in records/, and their pictures in vault/, even if you go on to remove
them. (One that the older catalog has as being copied goes to found/.) So you can put their catalog
back later, and recover. Until then `recover` lists those files as not the engine's, and you may
delete them if you've given those commits up.

The next commit is numbered after the highest that the store has had, so numbers may jump. A catalog
that has every commit can be put back with no recovery. Later commits still delete the files that they
replace in albums that the missing commits didn't change, so restore those along with the catalog.

### Stores from older builds
Stores from older builds open as they are, and their open sessions can use `move` and
`--skip-conflicts`. Once this build has written to one, a build with an earlier format takes its
catalog for damaged, so upgrade each machine that uses it.

**Run `recover` once on a store from a build that used hard links,** with or without `--quick`. Until
then, an edit in place in pictures/ still destroys that picture. It copies each one with the store
locked, and prints `finished: updated pictures/ALBUM/NAME`.

**If a store went back under an older build, copy records/ and vault/ before you put back a catalog
from before that.** That build forgot the commits that it left, and used their numbers again. Such a
catalog passes for the latest if its last commit's number is higher than the store's, or is the same
and this build has yet to write to the store. Pages that it lacks can then be deleted or overwritten.
Nor are the forgotten commits' pictures spared, until the store next goes back.

## How it works
A copy into the vault goes on the pending list before it starts, and a commit puts its renames and
deletions there. Every command that writes works through that list, so a store carries on after a
crash without `recover`. The store isn't locked while pictures are copied in or out. A commit copies
each new picture for pictures/, and checks the digests of all that it adds, replaces, moves or
removes, before it takes the lock. Under the lock it only reads a file that has been changed, and
retries a copy that failed. A repair, or a rename that's left to a later command, reads and copies
under the lock, each time it's tried.

Readers share the store's lock, and take turns with writers. A writer waits for the readers who are
in, and those who arrive meanwhile go before the next writer. Writers aren't served in order. Taking
turns needs .turns/, which any command that writes makes if it can, but commands go on without it. A
reader writes nothing in the store, so it can read one that it can't write.

## Timings
| For each GB of pictures | Time | Of that, others waited |
|-|-|-|
| A commit that adds them | 1.7 s | under 0.1 s |
| A commit that replaces them | 3.2 s | 0.2 s |
| A commit that removes them | 1.5 s | 0.2 s |
| A commit that moves them | 1.5 s | under 0.1 s |

- A full `recover` reads both copies, which took 1.3 s for each GB. `--quick` reads neither. Cutting
  hard links takes about 3 s for each GB.
- A command reads only the catalog and the albums that it's about. With 200,000 pictures stored, a
  `get` of a small one took under 10 ms.
- The catalog grows with the work that's open. With 200,000 pictures staged in one session, a command
  took 0.2 s and the commit 10 s.
- For 1,500 pictures of 2 MB, `move` took 0.01 s, since it reads none of them. The commit checks both
  copies of each, and took 4.4 s, of which others waited 0.1 s.
- Committing the move of an album of 200,000 took 17 s, with `--skip-conflicts` or without, and others
  waited for 15 s. Skipping that whole move took 6 s. Its list added 3.6 MB to the catalog, which
  stays for as long as the commit can be repeated.
- Beside eight loops of `show` on an album of 3,000, a small commit took 0.03 s.
