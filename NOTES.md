# Notes

## Rules that must always hold
1. A picture that I open, under whatever name, has exactly the bytes that were committed with the
   record I see, whatever anyone does to the files in pictures/ or found/.
2. What my session sees doesn't change while others commit. A file is kept for as long as any
   session can see it under any name, and no longer, unless rule 15 keeps it.
3. An aborted transaction leaves no trace, and my original files are never touched.
4. When two of us replace the same picture, only the first to commit succeeds.
5. A name that I've been given for a new picture isn't given to anyone else.
6. After a crash, a transaction is all there or not there at all, and one that was reported as
   committed is there. Recovery brings the files into line with the records.
7. Recovery reports a change that someone made behind the engine's back, and what they saved in
   pictures/, in place or as a new file, isn't destroyed. The one exception is a moment's gap: the
   engine looks at a name just before it replaces or removes it, and a save between those two steps
   is lost, as is a later write by a program that still has the old file open.
8. Neither a crash nor a full disk leaves part of a picture in pictures/.
9. However sessions overlap, no commit makes a new pair of names that differ only in the case of A
   to Z.
10. However sessions overlap or crash, a move never loses a picture, doubles it, parts it from its
    fields or costs it its last good copy. Nor does it let a picture land in the wrong album.
11. A moved version is in vault/ once. `move` reads no picture, and a commit that isn't cut off
    copies none that's only moved, unless one of its two files has been changed or removed.
12. My commit never overwrites a change that someone else committed first.
13. When my session commits, each of my changes is either committed or listed as skipped, and never
    both.
14. Once it has read the store, a command never ends or changes a later session of the same name.
15. Putting a catalog back never costs me the pages or pictures of a marked commit that it lacks.
16. When an album's move is skipped, my commit changes nothing under either name.

## Other rules

### Sessions and commits
- A session outlives a crash. One that's forgotten keeps its snapshot's files and its reserved names
  until someone aborts it.
- A session can't end while a command is copying files for it, even by `recover --abort-sessions`.
- An abort has to save the catalog first. So on a full disk, no session can be aborted to make room.
- A repeated commit or abort gets the same answer for the last 1,000 sessions that ended, until the
  name is begun again.
- A commit leaves its session open, with all of its changes, if a staged file that it doesn't skip is
  damaged. So does one whose copies leave no room to save it, which frees them and exits with 5.
- A commit exits with 0 once it's durable. If a deletion or an update of pictures/ then fails, it
  warns, frees any failed copy and leaves the action pending. Sessions read the right bytes meanwhile.
- If `begin`, `commit` or `recover` can't print, it uses standard error, and keeps its exit code.

### Names
- A name is 1 to 255 bytes, has no slash or ASCII control character, and isn't `.` or `..`. A new
  picture can't be named like an unfinished save, such as `.partial-tree-of-album`.
- A name or a value needn't be UTF-8. `list` and `status` print names as they were given. JSON has
  each byte B that isn't UTF-8 as the character U+10FE00 + B.
- A new name is refused at once if another session has reserved or committed it, or if an outside
  file has it in pictures/. An outside file that arrives later is moved to found/ by the commit.
- A name that a session removes and puts back isn't a new one, so that works for either name of an
  older pair that differs only in case. It's refused if the session has added another spelling.

### Moves
- A move counts as removing FROM and adding TO, even if a later command moves the record back. Only
  a pair with the same name twice is no change.
- Moving an album makes a new name for each of its pictures. So it's refused if an outside file has
  one of those, or if the album has an older pair that differs only in case.
- `attach` or `replace` exits with 1 and stages nothing if its own session moves its album, or one of
  its pictures, during the copy.
- A `move` that exits with 5 has still happened if only its last sync failed, and doesn't say so.
  Repeating a swap then undoes it.

### Conflicts
- Conflicts are by record. Setting a picture's caption conflicts with replacing it, but changes to
  different pictures of an album don't conflict.
- Removing an album conflicts with adding or moving a picture into it. But if the album has been made
  again by the second commit, the picture goes into the new one, with no warning.
- An album that I removed and made again counts as one whose fields I changed. If that's skipped, my
  new pictures go under the other session's fields.
- Moving an album conflicts with adding a picture under its old name, whatever has that name by the
  second commit, and under its new name if a removed album had that (rule 10). A picture that was
  added and has gone again by the time the move commits doesn't stop it.

### Skipping conflicts
- A picture that I added to an album that another session has moved is skipped.
- A move is skipped and listed under both of its names even if the picture was replaced too.
- Attaching a copy of a picture and removing the original isn't a move. If the copy is skipped, the
  removal is still committed, and the store keeps neither.
- A record that both sessions removed is listed as skipped. Its album can still be removed or moved,
  unless I gave the record's name to another picture. So it can stop a swap of albums.
- Rule 16 covers each name that I gave the album on the way, even if I then removed it, and an album
  that I removed or moved to free one of those names in another spelling. Another of my moves that
  changes what's under one of those names is skipped too, but not one that only passes through.
- A new spelling is skipped if the old one stays, and an album's takes its pictures along (rule 9).

### Files in the store
- A picture's copies don't take the original's permissions. With the usual umask, anyone can read them.
- A new spelling only appears in pictures/ once the old one has been removed, and a moved picture only
  once it has left its old name.
- Outside files stay in a moved album's old folder. But if the disk has one folder for both spellings,
  that takes the new one, along with them.
- If a picture is changed in the vault while its rename is pending, it's reported and isn't put in
  pictures/, which keeps the version before it.
- If an old version that a session sees has been changed in the vault, the commit that replaces or
  removes it first restores it from pictures/, and warns. So does one that moves a damaged picture.
- A file that's edited or put in .moving/ goes to found/, with the usual warning.
- Any command that writes deletes each .drafts-N folder that no running commit holds, with all that's
  in it and no warning. That goes for a user's own folder too, and for a picture's last good copy.
- No symbolic link in a store is followed. `recover` moves one that's in place of a folder to found/,
  as it does a folder or a link that's where the engine has to write or delete a file.
- `get` replaces a file at `--out`, but refuses a link that leads to nothing. Neither it nor `export`
  writes inside the store.

### Recovery
- `recover` reports each file in found/ until someone moves or deletes it. It leaves alone any file
  that it doesn't know and that isn't in the way, and doesn't look inside such a folder in pictures/.
- If found/ itself is a link or a file, or can't be read, a repair that has to put an outside file
  there is reported, and waits until someone mends that.
- A copy that can't be read is `not checked:`, and isn't restored from the other. A folder's line
  stands for the files in it too.
- `recover` doesn't report a past repair again, whether a commit made it or a recovery that was then
  killed. A version that nobody needs is deleted from the vault unread, even if it was saved over.
- `recover` replaces an intact file in the vault with a copy if it has any hard link, even one outside
  the store. It only prints a line if the link was the picture's name in pictures/. With no room for
  the copy it exits with 5, and the next run tries again.
- The catalog, each page and each picture that only a snapshot sees have one copy, which `recover`
  checks but can't restore. A damaged page makes its album unusable, and a damaged catalog the whole
  store, until that file is restored from a backup.

### Older catalogs
- A commit marks itself before it exits, or if it's cut off or warns, the next command that writes does.
- A catalog that only lacks the work of open sessions isn't reported, though the files that they
  staged are. They go on as it has them: later changes are lost, and an aborted one is open again.
- A catalog that was itself made by going back lacks a commit, so it counts as older whenever it's put
  back in place of another, even if it has the last commit.
- `recover` doesn't rebuild the missing commits' records. Files in records/ and vault/ that it reports
  as removed have to be restored from the backup too.
- It doesn't go on from an older catalog until it can read every page in records/, and has copied to
  found/ each file that the catalog has as staged or being copied. Any of those may be a later
  commit's, and such a copy is to be moved back to vault/ if the newer catalog turns up.

### Sessions from older builds
- If a build without `--skip-conflicts` made one of a session's moves, the session's moves of albums
  are skipped together. So are the pictures that it has added, replaced or removed under any name
  that its moves used.
- The first build with that option only noted an album's first name and its last, so the changes
  under its moves' other names are skipped together.
- If an older build let a session add a name that differs only in case from another, its commit exits
  with 1 when it would make the pair. The session stays open, so that one of them can be removed.
