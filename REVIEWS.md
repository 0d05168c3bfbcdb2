# Reviews

## 2027-01-07, of 5a1f30c

### Bug: a repeated commit can commit the next session of that name, and delete its pictures
```sh
echo vows > vows.jpg; head -c 1G /dev/zero > film.mov
photos st init
photos st begin ann; photos st create ann smith; photos st attach ann smith vows.jpg film.mov
(sleep 1; photos st commit ann) &    # a repeat, which starts while the first is still running
photos st commit ann                 # committed 1
photos st begin ann                  # the script goes on to its next batch
photos st remove ann smith/vows.jpg
wait
photos st abort ann
```
**The right answer.** The repeat prints `committed 1`, or is refused. The abort succeeds, and vows.jpg
stays. Both commits were started before the second session existed, so nobody asked to commit that
one. README.md lets any number of commands run at once, and lets a commit be repeated, as a script
does that has given up waiting. A transaction that its user aborts leaves no trace (NOTES.md, rule 3).

**What it did,** in 5 runs of 5. The repeat committed the second session as far as that had got, and
printed `committed 2`. The abort exited with 1, saying `session ann has already committed`. vows.jpg
was gone from the records, pictures/ and vault/, and `recover` reported nothing.

### For the owner to decide
I saw each of these. They may be deliberate, but could hurt a user. Smith has 1.jpg and 2.jpg, Bob
commits first, and in 1 to 5 Ann then commits with `--skip-conflicts`.

1. **Repeating without the option can throw everything away.** If Ann's commit is killed before it's
   recorded, a plain `commit ann` exits with 3 and aborts her session. README.md says that a repeat,
   with or without the option, prints the same lines. That's only so once the first was recorded.
2. **An album that was to be replaced is left half deleted.** Ann removes smith and moves final, which
   has 1.jpg and 4.jpg, to smith. Bob rates final/4.jpg. The move is skipped and smith is listed as
   skipped. Yet smith/2.jpg is deleted, and smith/1.jpg only stays because final has that name too.
3. **A removal is committed when what went with it is skipped.** Ann moves smith to jones and removes
   jones/2.jpg, while Bob sets a field of smith. The move is skipped, but smith/2.jpg is deleted,
   though NOTES.md says that what she did to its pictures is skipped too. And if she attaches a copy
   of smith/1.jpg to an album that Bob removes, and removes smith/1.jpg, the store keeps neither.
4. **A picture that both removed can stop a swap of albums.** Both remove smith/1.jpg, and Ann swaps
   smith with jones, which has a 1.jpg too. The swap is skipped, though NOTES.md says that such a
   record doesn't keep its album from being moved.
5. **A picture can land in another wedding of the same name.** Ann removes smith, makes it again for
   other clients and attaches a picture, while Bob sets the old title. Her picture ends up under his
   title. If it's Bob who makes smith again, a picture that Ann moved into the old one goes into his,
   with a plain commit and no warning.
6. **A catalog from earlier in an open session isn't noticed.** Put one back that has the last commit,
   and `recover` exits with 0. The session then commits without the fields that were set since, or
   with a removal that had been aborted.
7. **A link or a file named found stops repairs.** `recover` reports it, but doesn't restore an edited
   picture until someone moves it. NOTES.md says that a link in place of a folder is set aside.
8. **Some things have just one copy.** A page that's cut short, a catalog that is, and a damaged
   picture that only a snapshot sees are each reported, but `recover` can't restore them.
9. **A user's own folder named .drafts-7 in the store is deleted** with all that's in it, without a
   word, by the next command that writes.

### What else I tried, and found sound
- About 48,000 commits by three overlapping random sessions, of which 12,000 skipped something, against
  a model of my own. None overwrote a change, or lost or doubled a picture. Each skipped something just
  when a plain commit conflicted, and left the right snapshots and the right files.
- A kill, Ctrl-C, a disk error and a full disk at each file operation of a commit that swaps, respells,
  replaces, removes and skips. In some of those 12,000 runs I then spoiled vault/ or pictures/.
- 30,000 pictures with 256 file descriptors: skipping, renumbering, exporting, and restoring all of
  pictures/ or vault/. The slowest took 12 s. Also an empty picture, and one of 4.4 GB.
- Some 40 odd names, links into the store, a store inside a store, attaching the store's own files, a
  source that's cut short or replaced during its copy, and removing an album during its export.

I didn't try a real power cut, a disk that ignores case, a user without root's rights, or a store from
an older build.

## 2027-01-08, of 42e6340
The code is the same as in the review above, so its bug is still there. I looked where it didn't.

### Bug 1: a few busy readers hold off a commit for as long as they go on
```sh
mkdir card; for n in $(seq 3000); do echo $n > card/$n.jpg; done
photos st init
photos st begin s; photos st create s smith; photos st attach s smith card/*; photos st commit s
photos st begin ann; photos st create ann jones
for n in $(seq 8); do
  timeout 180 sh -c 'while photos st show smith/1.jpg > /dev/null; do :; done' &
done
sleep 1; time photos st commit ann
```
**The right answer.** The commit ends within seconds. Each read takes milliseconds, and the commit is
about another album. README.md says that any number of commands may run at once, and in SPEC.md
retouchers work while others read.

**What it did,** on 4 cores. It took 179 s, and only got through when the readers stopped. Alone it
takes 0.003 s, and beside 4 readers 0.3 s. It also waited to the end beside 12 such readers of an album
of 1,500, and beside 8 loops of `get` on one of 30,000. A `set` was held off in the same way.

### Bug 2: putting the newer catalog back deletes a commit's records, and `recover` exits with 0
```sh
add() { photos st begin s; photos st create s $1; photos st set s $1 paid yes; photos st commit s; }
photos st init
add smith; cp st/catalog monday
add jones; cp st/catalog tuesday
cp monday st/catalog; photos st recover     # goes on from the older backup, and says so
add brown; cp st/catalog wednesday          # committed 2
cp tuesday st/catalog; photos st recover    # the newer backup has turned up
```
**The right answer.** The last `recover` reports that this catalog lacks a commit, keeps brown's page
and exits with 4. NOTES.md says that the newer catalog can still be put back, that a catalog is noticed
"if it lacks a commit that has been marked", and that the later commits' pages are kept.

**What it did.** It printed `canceled: the unfinished file records/3`, and exited with 0. That was the
only copy of brown's records. With wednesday's catalog back, `show brown` exits with 4, saying that
`records/3 was removed outside the engine`. If the commit in between sets a field of smith instead, the
last `recover` exits with 4, but still deletes smith's one remaining page, so the album can't be read.

### Bug 3: one folder that can't be listed stops `recover` from checking or restoring any picture
Commit smith/1.jpg, and then a picture in jones. Run `rm st/vault/1; chmod 0 st/pictures/jones`, and
then `recover` without root's rights. As root, put `setpriv --bounding-set=-all --inh-caps=-all` first.

**The right answer.** It reports that jones wasn't checked, and reports and restores vault/1, whose copy
in pictures/smith is intact. README.md says that it "checks every file, and restores what it can".

**What it did.** It printed only `st/pictures/jones: access is denied`, and exited with 5, on each run.
vault/1 was neither reported nor restored, so `get smith/1.jpg` still exited with 4. A disk error in
listing that folder stops it too, and so does an unreadable folder in found/.

### For the owner to decide
I saw each of these, too.

1. **`recover` can delete the store's last good copy of a picture.** Kill a commit just after it's
   recorded, and remove vault/. The new picture is intact in .drafts-1, but `recover` deletes that
   folder, and then reports the picture as lost. It restores the older ones.
2. **A copy that can't be read isn't restored from the other.** With a read error on vault/1, as from a
   bad sector, `recover` says `not checked` and exits with 5, though pictures/ has the right bytes.
3. **A tool that links duplicate files takes away rule 1.** After `hardlink st`, an edit in place in
   pictures/ destroys the committed picture, unless `recover` has run in between. README.md warns of
   this only for an older build's store. Other commands use such a store with no warning.
4. **A `move` that exits with 5 may have happened,** if its last sync failed. The message doesn't say
   so, and a script that retries a swap would swap it back.
5. **On a full disk, a session can't be aborted to make room,** even by `recover --abort-sessions`.
6. **`set ann smith note -h` prints the help, sets nothing and exits with 0.** So does `attach` with a
   file named `-h`. A script has to put `--` first, which README.md doesn't mention.
7. **A private original becomes readable by all.** With the usual umask, a file of mode 600 is 444 in
   the vault.

### What else I tried, and found sound
- 3,000 random stores made by four real older builds (b6287da, a915f4d, f8c7130 and 7b41e5c), with open
  sessions, pending actions and pictures with equal bytes, and then used by this one. About 14,500
  commands were killed on the way. Every session saw the same records after the upgrade, nothing was
  called tampering, and vault/ and pictures/ ended with just the right files and no hard link.
- 30,000 commands racing for 90 s: swaps whose commits were killed and repeated, replacing, exports and
  two loops of `recover`. Each export had the right pictures, and nothing was called tampering.
- 3,000 albums under 1,000 open sessions. Adding them all, moving them all and removing them all each
  took under 3 s to commit.
- Without root's rights: commits, repairs, a read-only store and a read-only album folder.
- Outputs that are pipes, folders or 255 bytes long, two exports or two `get`s to one name, one that's
  interrupted and repeated, closed standard streams, and names that look like options or escapes.

I didn't try a real power cut, a disk that ignores case, a network disk, or two users of one store.
The disk errors and the full disk were injected with strace.
