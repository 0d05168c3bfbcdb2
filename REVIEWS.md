# Reviews

## 2027-01-07, of 5a1f30c

### Bug: a repeated commit can commit the next session of that name, and delete its pictures
```sh
echo vows > vows.jpg; head -c 1G /dev/zero > film.mov
photos st init
photos st begin ann; photos st create ann smith; photos st attach ann smith vows.jpg film.mov
(sleep 1; photos st commit ann) &    # a repeat, which starts while the first is still running
photos st commit ann                 # committed 1
photos st begin ann                  # the script goes on to its next batch
photos st remove ann smith/vows.jpg
wait
photos st abort ann
```
**The right answer.** The repeat prints `committed 1`, or is refused. The abort succeeds, and vows.jpg
stays. Both commits were started before the second session existed, so nobody asked to commit that
one. README.md lets any number of commands run at once, and lets a commit be repeated, as a script
does that has given up waiting. A transaction that its user aborts leaves no trace (NOTES.md, rule 3).

**What it did,** in 5 runs of 5. The repeat committed the second session as far as that had got, and
printed `committed 2`. The abort exited with 1, saying `session ann has already committed`. vows.jpg
was gone from the records, pictures/ and vault/, and `recover` reported nothing.

### For the owner to decide
I saw each of these. They may be deliberate, but could hurt a user. Smith has 1.jpg and 2.jpg, Bob
commits first, and in 1 to 5 Ann then commits with `--skip-conflicts`.

1. **Repeating without the option can throw everything away.** If Ann's commit is killed before it's
   recorded, a plain `commit ann` exits with 3 and aborts her session. README.md says that a repeat,
   with or without the option, prints the same lines. That's only so once the first was recorded.
2. **An album that was to be replaced is left half deleted.** Ann removes smith and moves final, which
   has 1.jpg and 4.jpg, to smith. Bob rates final/4.jpg. The move is skipped and smith is listed as
   skipped. Yet smith/2.jpg is deleted, and smith/1.jpg only stays because final has that name too.
3. **A removal is committed when what went with it is skipped.** Ann moves smith to jones and removes
   jones/2.jpg, while Bob sets a field of smith. The move is skipped, but smith/2.jpg is deleted,
   though NOTES.md says that what she did to its pictures is skipped too. And if she attaches a copy
   of smith/1.jpg to an album that Bob removes, and removes smith/1.jpg, the store keeps neither.
4. **A picture that both removed can stop a swap of albums.** Both remove smith/1.jpg, and Ann swaps
   smith with jones, which has a 1.jpg too. The swap is skipped, though NOTES.md says that such a
   record doesn't keep its album from being moved.
5. **A picture can land in another wedding of the same name.** Ann removes smith, makes it again for
   other clients and attaches a picture, while Bob sets the old title. Her picture ends up under his
   title. If it's Bob who makes smith again, a picture that Ann moved into the old one goes into his,
   with a plain commit and no warning.
6. **A catalog from earlier in an open session isn't noticed.** Put one back that has the last commit,
   and `recover` exits with 0. The session then commits without the fields that were set since, or
   with a removal that had been aborted.
7. **A link or a file named found stops repairs.** `recover` reports it, but doesn't restore an edited
   picture until someone moves it. NOTES.md says that a link in place of a folder is set aside.
8. **Some things have just one copy.** A page that's cut short, a catalog that is, and a damaged
   picture that only a snapshot sees are each reported, but `recover` can't restore them.
9. **A user's own folder named .drafts-7 in the store is deleted** with all that's in it, without a
   word, by the next command that writes.

### What else I tried, and found sound
- About 48,000 commits by three overlapping random sessions, of which 12,000 skipped something, against
  a model of my own. None overwrote a change, or lost or doubled a picture. Each skipped something just
  when a plain commit conflicted, and left the right snapshots and the right files.
- A kill, Ctrl-C, a disk error and a full disk at each file operation of a commit that swaps, respells,
  replaces, removes and skips. In some of those 12,000 runs I then spoiled vault/ or pictures/.
- 30,000 pictures with 256 file descriptors: skipping, renumbering, exporting, and restoring all of
  pictures/ or vault/. The slowest took 12 s. Also an empty picture, and one of 4.4 GB.
- Some 40 odd names, links into the store, a store inside a store, attaching the store's own files, a
  source that's cut short or replaced during its copy, and removing an album during its export.

I didn't try a real power cut, a disk that ignores case, a user without root's rights, or a store from
an older build.
