# Notes

## Open questions about the spec
- **Does a commit consume the incoming file?** The spec only says that an abort leaves it alone.
  Here it's copied, and is never moved or changed, whatever happens to the transaction.
- **Does a crash end a session?** Here it doesn't. A session is stored, so that a script can span
  many commands and an export can go on after a restart. A session that's forgotten keeps its
  snapshot's files and its reserved names until someone aborts it.
- **What should a session get when someone outside has overwritten a picture's only copy?** Here it
  gets an error, and never other bytes. A second copy of everything would double the disk space.

## Rules that must always hold
1. A picture that I open has exactly the bytes that were committed with the record I see.
2. What my session sees doesn't change while others commit. A file is kept for as long as any
   session can see it, and no longer.
3. An aborted transaction leaves no trace, and my original files are never touched.
4. When two of us replace the same picture, only the first to commit succeeds.
5. A name that I've been given for a new picture isn't given to anyone else.
6. After a crash, a transaction is all there or not there at all, and one that was reported as
   committed is there. Recovery brings the files into line with the records.
7. A change that someone makes behind the engine's back is reported, and their file isn't destroyed.
