# photos

A storage engine that keeps album records and their picture files together. Attaching, replacing,
moving and removing a picture are part of a transaction, each session reads a fixed snapshot, and an
old picture is kept for just as long as a session can see it.

Build it with `stet build`, which writes tmp/main, and put that on your PATH as `photos`.

## An example
```sh
echo original > vows.jpg; echo "Ann's" > ann.jpg; echo "Bob's" > bob.jpg

photos studio init
photos studio begin import
photos studio create import smith
photos studio set import smith title "The Smiths' wedding"
photos studio attach import smith vows.jpg
photos studio commit import

photos studio begin print
photos studio begin ann
photos studio begin bob
photos studio replace ann smith ann.jpg --as vows.jpg
photos studio replace bob smith bob.jpg --as vows.jpg
photos studio commit ann
photos studio commit bob                   # exits with 3, since Ann was first

cat studio/pictures/smith/vows.jpg         # Ann's
photos studio export print smith -o album
cat album/pictures/vows.jpg                # original
photos studio abort print                  # which lets the old picture go
photos studio recover
```

## Commands
Each is `photos STORE COMMAND`, and any number may run at once. A RECORD is `ALBUM` or
`ALBUM/PICTURE`. Both kinds have text fields, and a picture's has a file. Put `--` before a name or a
value that could be taken for an option. Without it, `-h` just prints the help and exits with 0.

| Command | What it does |
|-|-|
| `init` | Makes a store in a new or empty folder |
| `begin SESSION` | Opens a session, under a name that you choose. It lasts until it's committed or aborted |
| `create SESSION ALBUM` | Adds an album |
| `attach SESSION ALBUM FILE... [--as NAME]` | Copies files in as new pictures, all or none, and reserves their names |
| `replace SESSION ALBUM FILE... [--as NAME]` | The same, for pictures that are there. They keep their fields |
| `set SESSION RECORD FIELD VALUE`, `unset SESSION RECORD FIELD` | Changes a field |
| `remove SESSION RECORD` | Removes a picture, or an album with its pictures |
| `move SESSION FROM TO [FROM TO]...` | Gives pictures, or albums with their pictures, new names, all or none. They keep their bytes and fields |
| `commit SESSION [--skip-conflicts]`, `abort SESSION` | Ends a session. If either is cut off, run it again. A conflict aborts the session, unless it's [skipped](#skipping-conflicts) |
| `list`, `show RECORD`, `get ALBUM/PICTURE -o FILE` | Reads the albums' names, records as lines of JSON, or a picture. They read the last commit, or with `-s SESSION` what that session sees |
| `export SESSION ALBUM -o FOLDER` | Makes a new folder with an album's pictures and records, whole or not at all |
| `status` | Shows the last commit, the open sessions and how many actions are pending |
| `recover [--quick] [--abort-sessions]` | Finishes or cancels what's pending, checks every file, and restores what it can. `--quick` trusts a picture's size and modification time |

The exit code is 0 for success, 1 for a refusal, 2 for a wrong command line, 3 for a conflict, 4 for
tampering, and 5 if a file couldn't be read or written. `recover` prints a `not checked:` line for each
folder that it can't list, and goes on. It then exits with 4 if it found tampering, and otherwise 5.

**A command acts on the session that has the name when it first reads the store.** If the name is
begun again while a commit runs, that commit changes nothing and exits with 1. But one that starts
later, or is still waiting for its first turn, can't be told from a commit of the new session. So
before you begin a name again, wait for every command that you've started for it, or use a new name.

Names are kept and looked up exactly as given. But `create`, `attach` and `move` refuse a new name
that differs only in the case of A to Z from another album's, or from another picture's in its album.
`X.JPG` may take the place of an `x.jpg` that's moved or removed, and likewise an album. Other letters
aren't compared, so `é.jpg` and `É.jpg` are both accepted. A disk that ignores case has room for just
one of those in pictures/. That clash is reported as tampering, though sessions read both rightly.

**Run `recover` once on a store from a build that used hard links,** with or without `--quick`. Until
then, an edit in place in pictures/ still destroys that picture. It copies each one, and prints
`finished: updated pictures/ALBUM/NAME`. That takes about 3 s for each GB, with the store locked. The
same goes for a store in which a tool has linked duplicate files.

**Don't save into pictures/ while a commit is changing that name.** What you save there is normally
kept, in found/ if it's in the way. But a save in the moment between the engine's last look at a name
and its replacing or removing it is lost, as is a later write by a program that has the old file open.

Stores from older builds open as they are, and their open sessions can use `move` and
`--skip-conflicts`. Once this build has written to one, every older build takes its catalog for
damaged, so upgrade each machine that uses it.

### Putting a catalog back
A catalog that lacks any commit that the store has marked counts as older, however often you've gone
back. Other commands exit with 4 until `recover` has run, which reports it and exits with 4 too. The
missing commits' pages stay in records/, and their pictures in vault/, even if you go on to remove
them. (One that the older catalog has as being copied goes to found/.) So you can put their catalog
back later, and recover. Until then `recover` lists those files as not the engine's, and you may
delete them if you've given those commits up.

The next commit is numbered after the highest that the store has had, so numbers may jump. A catalog
that has every commit can be put back with no recovery. Later commits still delete the files that they
replace in albums that the missing commits didn't change, so restore those along with the catalog.

**If a store went back under an older build, copy records/ and vault/ before you put back a catalog
from before that.** That build forgot the commits that it left, and used their numbers again. Such a
catalog passes for the latest if its last commit's number is higher than the store's, or is the same
and this build has yet to write to the store. Pages that it lacks can then be deleted or overwritten.
Nor are the forgotten commits' pictures spared, until the store next goes back.

### Skipping conflicts
```sh
photos studio begin ann
photos studio begin bob
photos studio replace ann smith retouched/*.jpg
photos studio set bob smith/2.jpg stars 5
photos studio commit bob                   # committed 2
photos studio commit ann --skip-conflicts  # skipped smith/2.jpg
                                           # committed 3
```
This leaves out your change to each record that another session has changed or removed first, and
commits the rest in one transaction. It lists what it skipped, sorted by the names' bytes, and exits
with 0. If it skips everything, the number is the last commit's. Once the commit is recorded, repeating
it prints the same lines. But if it was killed before that, a repeat without the option aborts the
session on a conflict, and the option can't bring that back.

- A skipped record stays as the other session left it. No fields are merged, and your staged copy is
  deleted.
- A clash on an album's fields doesn't hold back changes to its pictures, unless you've moved it.
- A picture that you added to an album that's now gone is skipped.
- An album that you removed stays if another session has changed its fields, or changed or added
  pictures in it. It keeps only those pictures.
- A move is skipped under both of its names, so one clash skips a whole swap or shift.
- An album is moved whole or not at all. If its move is skipped, so are all your changes under its old
  name and its new one, made before the move or after. That includes removing pictures, moving them
  out, and removing an album to free the new name. NOTES.md has the details.

**Commit an album's move on its own.** If you replace 500 of its pictures in the same session, one
picture that somebody else has rated skips the move and all 500 replacements.

It needs the same room as an ordinary commit, since it makes its copies before it knows what to skip.
Moving an album of 200,000 took 17 s with the option or without. Skipping that whole move took 6 s,
and its list added 3.6 MB to the catalog, which stays for as long as the commit can be repeated.

### Renumbering
```sh
photos studio begin ann
photos studio move ann $(for n in $(seq 1500); do echo smyth/$n.jpg smyth/$((n + 1)).jpg; done)
photos studio move ann smyth/2.jpg smyth/3.jpg smyth/3.jpg smyth/2.jpg    # a swap
photos studio move ann smyth smith
photos studio commit ann
```
The pairs of one command happen at once, and are all pictures or all albums. No record is
overwritten: a new name has to be one that `attach` or `create` would take once the FROMs were gone.
A move conflicts with another session's change to the same record, and an album's also with a
picture that's added to it. Older sessions go on reading the old names.

For 1,500 pictures of 2 MB, `move` took 0.01 s, since it reads none of them. The commit took 4.4 s,
of which others waited 0.1 s. It checks both copies of each picture and renames the one in pictures/,
so it only needs room for the records. It copies a moved picture only if one of those two has been
changed or removed. The wait grows with the number of pictures, and was 15 s for an album of 200,000.

## How it works
| In the store | What it holds |
|-|-|
| `catalog` | The sessions and their changes, each album's page, what's kept for snapshots, and the list of pending actions. Replacing this file is what commits |
| `last-commit-N` | The mark of the last commit, with digests that show if the catalog has been replaced by an older one |
| `records/N` | A page, which is one version of one album's records |
| `vault/N` | One version of one picture, whether it's staged, current or old. Sessions read these |
| `pictures/ALBUM/NAME` | The last commit's pictures, for other programs to read. They're read-only copies, so no edit to one reaches a session |
| `.drafts-N/` | The copies that a running commit has made for pictures/ |
| `.moving/N` | A moved picture's copy, between its old name in pictures/ and its new one |
| `.turns/` | Just an empty folder, `writers`. Commands lock these two folders to take turns |
| `found/` | Outside files that were in the engine's way |

A copy into the vault goes on the pending list before it starts, and a commit puts its renames and
deletions there. Every command that writes works through that list, so a store carries on after a
crash without `recover`. The store isn't locked while pictures are copied in or out. A commit copies
each new picture for pictures/, and checks the digests of all that it adds, replaces, moves or
removes, before it takes the lock. Under the lock it only reads a file that has been changed, and
retries a copy that failed. A repair, or a rename that's left to a later command, reads and copies
under the lock, each time it's tried.

Readers share the store's lock, and take turns with writers. A writer waits for the readers who are
in, and those who arrive meanwhile go before the next writer. Writers aren't served in order. Beside
eight loops of `show` on an album of 3,000, a small commit took 0.03 s. A reader writes nothing in the
store, so it can read one that it can't write.

### Space and time
Each current picture takes its space twice, in vault/ and in pictures/. A version that's staged, or
is only kept for a snapshot, takes it once. A commit needs room for a second copy of all its new
pictures before it frees any that they replace.

| For each GB of pictures | Time | Of that, others waited |
|-|-|-|
| A commit that adds them | 1.7 s | under 0.1 s |
| A commit that replaces them | 3.2 s | 0.2 s |
| A commit that removes them | 1.5 s | 0.2 s |
| A commit that moves them | 1.5 s | under 0.1 s |

A full `recover` reads both copies, which took 1.3 s for each GB. `--quick` reads neither.

A command reads only the catalog and the albums that it's about. With 200,000 pictures stored, a
`get` of a small one took under 10 ms. The catalog grows with the work that's open, so with all
200,000 staged in one session, a command took 0.2 s and the commit 10 s.

## What's proved, and what's tested
The proofs are about the catalog and the records in memory, and about the order of a command's steps.
They share these gaps:
- It's only tested that a command gives the rules the right things: the records that its session
  sees, a newly copied file for a new picture, one new name for each moved record, and the names and
  records that a check compares.
- It's only tested that the right records are read from pages and written to them.
- No proof covers a catalog that was put back from a backup, beside files that are newer.

Each rule below is proved, apart from those gaps and any that it names.

**Commits and aborts**
- A commit's merge succeeds exactly when each record that it changes is as its session saw it, and
  no picture is left without its album. It then makes those changes and no others.
- The first commit wins. Once it has changed a record that's in another session's snapshot, that
  session's merge fails if it changes the record too, whatever is committed in between.
- A commit is only recorded after its merge and its checks of names and moved albums have passed, and
  its pages are saved. Each merged record is passed on to be saved, with the right picture. That it
  still has its fields is only tested.
- A commit schedules an update of pictures/ for each name whose file it changes.
- An abort lists its staged files for deletion. It changes no committed album or other session, and
  schedules no change to pictures/.
- A commit is refused, and changes nothing, if the open session of its name isn't the one whose id it
  was given. That this is the id that it first read, and that no two sessions draw the same random id,
  is only tested. So is the same rule for `attach` and `replace`.

**Skipping conflicts**
- When a session commits, each of its changes is either committed or listed as skipped, and never
  both. Without `--skip-conflicts`, none is skipped.
- With it, each change to a record that isn't as the session saw it is skipped.
- A committed picture that's moved and not replaced is skipped under both of its names or neither.
- If a moved album's own record is skipped under one of its names, so is each change under every name
  where the session adds, changes or removes an album for that move. That `move` notes those names is
  only tested, as is this rule for an older build's moves, and for another spelling of a name.
- Each staged file that's skipped is listed for deletion.

The rest is only tested: that the option commits the other changes and doesn't abort, what else it
skips for albums, spellings and moves, that it skips no more, and printing and remembering the list.

**Snapshots and deletions**
- No change to the catalog alters which page an open session reads for any album. That page is never
  listed for deletion, and a later commit never gives its number to another.
- A picture that a session or the last commit sees, under any name, is never listed for deletion. Nor
  is it among the files that canceling a copy would delete.
- A committed picture that's been replaced or removed is kept only while an open session's snapshot
  has it, and is then listed for deletion, though one that's spared stays on the disk. Deleting one
  that a session stages and then replaces or removes is only tested.
- A pending action stays on the list until it's marked as done. That it really is done by then is
  only tested.
- A command only goes on from a changed catalog once that's saved. The step that carries out the
  deletions removes only the files that are listed, and none that's spared for a missing commit.
  Finding those is only tested.

**Names and moves**
- No name is reserved for two sessions. The catalog grants and holds any name that no other session
  has reserved. Refusing a name that's committed, or that an outside file has, is only tested.
- A commit's check of names fails exactly when it would make a new pair that differs only in the case
  of A to Z. The check for `create`, `attach` and `move` likewise finds just such pairs.
- A move gives each new name its record's fields and file, leaves nothing at the other old names, and
  deletes no file. Working out those names from the pairs, and refusing bad pairs, is only tested.
- Neither a session nor the last commit has one version of a picture under two names.
- A commit's check of moved albums fails in just two cases. Either its session has moved an album
  without a record that's now in it, or it has changed only pictures under a name that a later commit
  has moved an album from or to. Such a commit is remembered while any older session is open. That
  `move` notes its albums' names for this is only tested.

**Files in pictures/**
- Before a pending action changes a name, it tries to restore from that file any old version that's
  damaged in the vault.
- It only deletes or overwrites the file after a check that this is a committed version has passed.
- It only puts a copy there after a check of that version's file in the vault has passed.

Only the order of those steps is proved. The restoring, the checks and the clearing of .moving/ are
only tested.

**Not proved**

These are checked as the program runs. Each picture that `get` or `export` hands out or that's copied
between vault/ and pictures/, each page and the catalog are compared with a SHA-256 digest. The
limits in package.stet deny any write outside the store and `--out`, which protects your originals.
They also reject a build that calls the library's functions for making hard links.

Everything else is only tested, including crash safety, finding and repairing tampering, that an
edit in pictures/ or found/ reaches no session, and recovery with an older catalog or of an older
build's store. The tests:
- run random sessions of up to 120 steps, which may skip their conflicts, against a plain model, with
  and without an outsider who deletes, saves over and edits files in vault/ and pictures/;
- do so with names that differ in case, on disks that do and don't ignore it;
- swap, shift and respell pictures and albums with no room for a copy, or with a damaged vault;
- fill the disk under a commit, and make every picture unreadable once it has the lock;
- put back any earlier catalog, again and again, in random runs of commits;
- make folders in pictures/ and found/ unreadable;
- put a link, a file or a folder in the wrong place, at each kind of name that a store uses;
- try a kill, a power cut and disk errors at the file operations of init, attach, commit, abort,
  export and recover;
- pause a command at each of its file operations, and begin its session's name again;
- run each command beside a stream of reads or of writes;
- race commands against each other, and kill real processes at random.
