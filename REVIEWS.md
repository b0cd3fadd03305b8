# Reviews

## 2027-01-07, at 6ac93a4
**No bug found.**

### What I tried, on the built server
- 365,000 random edits and undos, stale and fresh, on both strands, with kills and restarts among them. The replies, every earlier revision and pages of `HISTORY` matched a model written from README.md, apart from two undos that got `overlap` under the rule about passing a colleague's exon, which my model lacked. Every edit or undo that I sent again got `conflict`.
- 40 curators on one gene, with a kill or a SIGTERM while busy. No confirmed edit was lost, no stale one shared an exon or the span, and notices came once each and in order.
- Odd names, numbers and white space, lines around 64 KB, and 50,000 requests at once followed by a half-close, a bad line or an unfinished one.
- Genes of 1,000 exons, a million revisions (each request took under 1 ms), and README.md's memory allowances at 256 MB, which held.
- One folder taken through three earlier builds to this one, a second server on the same folder and through a link, a limit on file size, and files that were cut short, damaged, removed or replaced.

### For the owner to decide
I saw each of these. The first two are new, and README.md or NOTES.md names the rest, at least in part.

1. **Should a refused undo name an exon that nobody has seen?** After `CREATE g chr1 + 101-600 151 180 101-200 301-400 501-600`, `EDIT g 1 merge 2 3; move 2 301-400` and `EDIT g 2 span 101-400`, `UNDO g 2` gets `ERR outside exon 4 isn't within the gene`. The refusal is right, but the curator knows that exon as 3. It would have come back as 4, which no `GET` or `HISTORY` shows, and the next split gives 4 to another exon. An `overlap` names such an exon by the id that it had.
2. **A confirmed edit can be left behind if the data folder is swapped while the server runs.** I renamed the folder and put a copy in its place. The next edit got `OK`, and was missing after a restart on the copy. Edits from a second later got `unavailable`, and the log said why.
3. **Restoring a backup lets a curator overwrite unseen work.** Revisions are used again, so an edit based on the lost revision 2 replaced a colleague's new revision 2, with no `conflict`. A log that's cut short after a crash also starts at an earlier revision, with only a line in the server's log.
4. **Anyone who can connect can stop all editing until the server gets more memory.** At 256 MB, 20,000 genes and 1.3 million revisions made edits and `CREATE` `unavailable`, also after a restart. Nothing can be deleted.
5. **A crowd can hold everyone up for longer than NOTES.md's 5 s.** 250 clients that each sent 16 refused `UNDO`s of a revision with 500 to 1,000 exons, 176 bytes a client, did so for 19 to 25 s. As NOTES.md says, 256 silent connections shut everyone out, and at 256 MB, 250 that don't read their notices made edits `unavailable` for a minute.
6. **An upgrade needs a clean stop, and can't be taken back.** This build refuses the folder of an earlier one that was killed (exit 2), and the build before `span` refuses this one's (exit 4). With 90,000 genes at 256 MB, a SIGTERM exits with 0 but can't save, so it doesn't count as a clean stop.
7. **Two `span` steps conflict even if they don't compete.** From revision 1, `span 101-900` and a colleague's `span 51-600; move 1 51-200` lengthen opposite ends, and the second is refused. So is one that follows a `span` which changed nothing. These are NOTES.md's open questions.
8. **After a lost reply, `conflict` doesn't say whose edit was saved.** The curator has to compare models, since `HISTORY` has no authors.

## 2027-01-07, at dbf7828
**One minor bug.** It loses replies, but no data.

### Bug: a bad line can cut off the replies to edits that were saved before it
**Input.** After `CREATE g chr1 + 1-1000 1 3 1-50 101-150 … 901-950`, with ten exons, a client has 10,000 lines to send: `EDIT g N move 2 101-X`, where N counts from 1 and X is 151 + N % 9. Line 5,001 has `mvoe` for `move`. The client writes 5,001 lines at once. Then it reads a reply every 2 ms, and writes one more line for each.

**The right answer** is 5,000 `OK` lines, `ERR syntax` and then the close. README.md says that each request gets one line back "if you read as you write", and the client meets none of NOTES.md's reasons for being disconnected. That's also the answer if the client reads at full speed, or stops writing at the bad line.

**What it did.** All 5,000 edits were saved, but the client got only 3,928 to 4,181 whole replies in three runs, and 4,868 to 4,922 at 1 ms a reply. The last line was cut short, as in `OK g 4028 chr1 + 1-1000 1 3 1:1-50`. Then a write failed with a reset, and reading came to an ordinary end. There was no `ERR syntax`, and nothing in the server's log. So the curator isn't told of the typo, or that about 1,000 more edits were saved, and sending those again gets `conflict`.

It also happened with a client that writes and reads 16 KB in turn, and spends 5 ms on each reply. It lost the replies to 231 of 5,000 `CREATE`s, and to 282 of 2,000 `EDIT`s, though another such run lost none. With no typo, both clients got every reply.

### What else I tried, on the built server
I left the rules for edits and undos to the last review, apart from reading them.
- Failed syncs and writes (EIO, ENOSPC and EROFS, injected with strace) under six curators and a listener, followed by recovery, a kill or a SIGTERM. Also a sync that takes 40 s, and a server that's paused for 35 s. No confirmed edit was lost, none that got `unavailable` was saved, and notices had no gaps.
- Filling 32 MB and 96 MB with pipelined requests until they got `unavailable`, and then restarting three times. Every gene had the revision that was last confirmed.
- README.md's memory allowances at 1 to 26 GB, with a million genes, 2.6 million `span` revisions or 103,000 edits of 1,000 exons. They held.
- 145 copies of the folder taken while the server was busy, which all opened with every edit that had been confirmed. 60 kills around start-up and shutdown, which lost nothing.
- 40,000 connections that were closed or reset at odd moments, a limit of 40 open files, steady readers at 5 and 20 KB/s, 250 clients fetching the largest gene, other signals, IPv6 and odd data paths.

### For the owner to decide
I saw each of these. The last review's eight points still stand.

1. **Refused requests are run again after a crash.** After the last review's crowd of refused `UNDO`s (its point 5), a kill made the next start take 22 s, for one gene. With one other busy process on the server's core, the same crowd held everyone up for 69 s.
2. **A very large state can miss its clean stop even with enough memory.** With 2.2 GB saved, one SIGTERM gave up after 20 s and exited with 0, and the next finished in 19 s. Only the log says that another build will refuse the folder. README.md gives too little memory as the only cause.
3. **One `GET` ends the server if its saved history has been altered.** README.md names this gap. I made two exons of an earlier revision overlap, and corrected the file's checksum. The server started, and `GET g 1` panicked it. Without the new checksum it refused to start, so ordinary damage doesn't do this.
