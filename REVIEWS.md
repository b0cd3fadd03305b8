# Reviews

## 2027-01-07, at 6ac93a4
**No bug found.**

### What I tried, on the built server
- 365,000 random edits and undos, stale and fresh, on both strands, with kills and restarts among them. The replies, every earlier revision and pages of `HISTORY` matched a model written from README.md, apart from two undos that got `overlap` under the rule about passing a colleague's exon, which my model lacked. Every edit or undo that I sent again got `conflict`.
- 40 curators on one gene, with a kill or a SIGTERM while busy. No confirmed edit was lost, no stale one shared an exon or the span, and notices came once each and in order.
- Odd names, numbers and white space, lines around 64 KB, and 50,000 requests at once followed by a half-close, a bad line or an unfinished one.
- Genes of 1,000 exons, a million revisions (each request took under 1 ms), and README.md's memory allowances at 256 MB, which held.
- One folder taken through three earlier builds to this one, a second server on the same folder and through a link, a limit on file size, and files that were cut short, damaged, removed or replaced.

### For the owner to decide
I saw each of these. The first two are new, and README.md or NOTES.md names the rest, at least in part.

1. **Should a refused undo name an exon that nobody has seen?** After `CREATE g chr1 + 101-600 151 180 101-200 301-400 501-600`, `EDIT g 1 merge 2 3; move 2 301-400` and `EDIT g 2 span 101-400`, `UNDO g 2` gets `ERR outside exon 4 isn't within the gene`. The refusal is right, but the curator knows that exon as 3. It would have come back as 4, which no `GET` or `HISTORY` shows, and the next split gives 4 to another exon. An `overlap` names such an exon by the id that it had.
2. **A confirmed edit can be left behind if the data folder is swapped while the server runs.** I renamed the folder and put a copy in its place. The next edit got `OK`, and was missing after a restart on the copy. Edits from a second later got `unavailable`, and the log said why.
3. **Restoring a backup lets a curator overwrite unseen work.** Revisions are used again, so an edit based on the lost revision 2 replaced a colleague's new revision 2, with no `conflict`. A log that's cut short after a crash also starts at an earlier revision, with only a line in the server's log.
4. **Anyone who can connect can stop all editing until the server gets more memory.** At 256 MB, 20,000 genes and 1.3 million revisions made edits and `CREATE` `unavailable`, also after a restart. Nothing can be deleted.
5. **A crowd can hold everyone up for longer than NOTES.md's 5 s.** 250 clients that each sent 16 refused `UNDO`s of a revision with 500 to 1,000 exons, 176 bytes a client, did so for 19 to 25 s. As NOTES.md says, 256 silent connections shut everyone out, and at 256 MB, 250 that don't read their notices made edits `unavailable` for a minute.
6. **An upgrade needs a clean stop, and can't be taken back.** This build refuses the folder of an earlier one that was killed (exit 2), and the build before `span` refuses this one's (exit 4). With 90,000 genes at 256 MB, a SIGTERM exits with 0 but can't save, so it doesn't count as a clean stop.
7. **Two `span` steps conflict even if they don't compete.** From revision 1, `span 101-900` and a colleague's `span 51-600; move 1 51-200` lengthen opposite ends, and the second is refused. So is one that follows a `span` which changed nothing. These are NOTES.md's open questions.
8. **After a lost reply, `conflict` doesn't say whose edit was saved.** The curator has to compare models, since `HISTORY` has no authors.
