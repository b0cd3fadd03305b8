# Notes

## What must always hold
1. My work is never overwritten by someone who hadn't seen it. An edit based on an older revision is accepted only if it shares no exon with any edit accepted since, and they don't both set the span.
2. In every saved model, the exons are sorted, don't overlap and lie within the gene.
3. Every saved model is in frame. Each exon's phase is the coding length before it modulo three, and the whole coding length is a multiple of three.
4. An edit leaves the exons that it doesn't touch as they were, phase included. If it would break the frame, I'm told at which exon.
5. An accepted edit raises the revision by exactly one, and a rejected one changes nothing. `unknown` means that it could be either.
6. Once I'm told that my edit was accepted, it survives a crash.
7. While I'm connected, I hear of everyone else's accepted edits, once each and in order.
8. An edit that breaks no rule is accepted, however old its revision, and does what its steps say. If I send it again, it isn't applied twice.
9. An id names one exon of its gene, and is never used again.
10. The past never changes. A revision always reads back as it was first answered, whatever edits, undos or restarts follow.
11. An undo takes back exactly the revisions that it names, and leaves all other work as it was. If they end at the latest revision, it breaks no rule.
12. Every rule that holds for edits holds with undos among them. An undo counts as an edit that's based on the last revision that it names.
13. Changing the span leaves every exon, every phase, the start and the stop as they were.
14. Data that an earlier build saved still opens, with all of its history.
15. A bad line never costs me the replies to the requests before it, so long as I keep reading.
16. A rejection names only ids that the gene has given out, or that my request named. A `CREATE`'s exons keep their numbers.
17. If a stop exits with 0, the next build opens the data.

## Other rules
- A name is 1 to 64 visible ASCII characters, and case matters. A gene's name is unique across chromosomes.
- Positions go up to 10^12. A number that's out of range, or a span whose ends are reversed, is a syntax error.
- Every gene has a coding region. A gene can't be deleted, and its name, chromosome and strand never change. Only a `span` step, or an undo of one, changes its span.
- The server has no sequence, so it doesn't check codons or splice sites, and two exons may have no bases between them.
- A new gene's exons get the ids 1, 2, 3 and so on, from the lowest position up.
- "Before" follows transcription, so on the reverse strand it means the exons at higher positions.
- A move can't take an exon past its neighbor, and a step can't name an exon that its own edit creates.
- A step that changes nothing still touches its exons or the span, and its edit still raises the revision. So a `span` that gives the same span counts as a change, and so does an undo of it.
- Two changes to the span conflict, even if they move opposite ends.
- A stale edit is checked against the latest model, so it can be disjoint from the others and still be rejected, as for an overlap.
- A stale `EDIT`'s exons are found on the latest model too. So `stop 54; stop 4` is accepted though the exon that held 54 has since been moved beyond it. That exon isn't changed.
- An exon that an undo took away is reported as merged into another, like any that has gone.
- An exon that an undo would bring back on the other side of a colleague's exon gets `overlap`, even if there's room for it there.
- An undo is checked against the span that it ends with. So it gets `outside` if it would narrow the span past a colleague's exon, or put an exon back beyond a colleague's span.
- A request that conflicts on both an exon and the span is told of the exon.
- If two parts of a split exon would overlap, the reply is `ERR overlap exon ID would be split into parts that overlap`.
- An undo needs only the models just before its first revision and at its last, so an invalid one between them doesn't stop it.
- A request that names a revision which isn't allowed gets `revision`, even if it also needs a model that isn't kept.
- A long history doesn't slow down `EDIT` or a plain `GET`, apart from the time that it adds to saving the whole genome.
- A line may end in LF or CR LF. A last line with no ending is dropped.
- Notices begin no later than a connection's first reply, and missed ones aren't sent again. After reconnecting, compare revisions with `LIST`.
- An edit that got `unknown` never gets a notice. `GET`, `HISTORY` and `LIST` are `unavailable` until it's settled, so a new connection can't read around it.
- Up to 256 clients can be connected, and any more wait. That counts those that have been sent the end of their connection and haven't closed it.
- A client is disconnected if 2 MB is waiting for it, if it takes none of what's waiting for 60 s, or after 24 hours with no traffic.
- A shutdown answers the requests that are being saved, drops those that haven't begun, and gives clients 3 s to read.
- There's no sign-in or quota, so anyone who can connect may edit, and can crowd the others out. 256 silent connections take every place for 24 hours, and 250 that each send a 64 KB edit to a gene of 1,000 exons hold everyone up for about 5 s. 250 that each send 16 refused undos for such a gene do so for up to 3 s, and add as much to the start after a crash. 250 that each ask for the longest `HISTORY` take 1 s and 500 MB, whatever the memory limit. With 256 MB of memory, 250 that don't read their notices make every edit `unavailable` for a minute.
- A stop that can't save exits with 1 even if nothing has changed since the last save.
- The genome is saved whole. With 256 MB and no history, 60,000 genes of ten exons can be saved that way and 90,000 can't, though they're accepted and kept in the log.
- After a backup is restored, or something else cuts the log short, revisions are used again. Curators must then `GET` their genes again, or an edit or an undo could overwrite work that they hadn't seen.
