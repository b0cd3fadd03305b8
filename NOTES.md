# Notes

## What must always hold
1. My work is never overwritten by someone who hadn't seen it. An edit based on an older revision is accepted only if it shares no exon with any edit accepted since, and they don't both set the span.
2. In every saved model, the exons are sorted, don't overlap and lie within the gene. Each one's phase is the coding length before it modulo three, and the whole coding length is a multiple of three.
3. An edit leaves the exons that it doesn't touch as they were, phase included, and a change of span leaves the start and the stop too. If an edit would break the frame, I'm told at which exon.
4. An edit that breaks no rule is accepted, however old its revision, and does what its steps say. If I send it again, it isn't applied twice.
5. An accepted edit raises the revision by exactly one, and a rejected one changes nothing. `unknown` means that it could be either.
6. An undo takes back exactly the revisions that it names, and leaves all other work as it was. If they end at the latest revision, it breaks no rule. It counts as an edit that's based on the last of them, so every rule for edits holds with undos among them.
7. An id names one exon of its gene, and is never used again. A rejection names only ids that the gene has given out or that my request named, and a `CREATE`'s exons keep their numbers.
8. The past never changes. A revision always reads back as it was first answered, whatever edits, undos or restarts follow.
9. Once I'm told that my edit was accepted, it survives a crash. After a stop that exits with 0, every later build opens the data, with all of its history.
10. While I'm connected, I hear of everyone else's accepted edits, once each and in order.
11. A bad line never costs me the replies to the requests before it, so long as I keep reading.

## Other rules
**Requests**
- A line may end in LF or CR LF, and a last line with no ending is dropped. Extra white space and leading zeros are ignored, but case matters.
- A name is 1 to 64 visible ASCII characters, and a gene's is unique across chromosomes. Positions go up to 10^12. A number that's out of range, or a span whose ends are reversed, is a syntax error.
- Every gene has a coding region, and can't be renamed or deleted. Two exons may have no bases between them.

**Edits and undos**
- A move can't take an exon past its neighbor, and a step can't name an exon that its own edit creates.
- A step that changes nothing still touches its exons or the span, and raises the revision, and so does an undo of it. Any two changes to the span conflict, even if they move opposite ends.
- A stale edit is checked against the latest model, so it can be disjoint from the others and still be rejected, as for an overlap. Its exons are found there too, so `stop 54; stop 4` is accepted though the exon that held 54 has since been moved beyond it.
- An undo gets `outside` if it would narrow the span past a colleague's exon, or put an exon back beyond a colleague's span. It gets `overlap` if an exon would come back on the other side of a colleague's, even if there's room there.
- A conflict on an exon is reported before one on the span, and `revision` before `no-history`.
- If two parts of a split exon would overlap, the reply is `ERR overlap exon ID would be split into parts that overlap`.

**Connections**
- Notices begin no later than a connection's first reply, and missed ones aren't sent again. After reconnecting, compare revisions with `LIST`.
- An edit that got `unknown` never gets a notice. `GET`, `HISTORY` and `LIST` are `unavailable` until it's settled, so a new connection can't read around it.
- Up to 256 clients can be connected, and any more wait. One that has been sent the end of its connection counts until it closes, or until its system has had the last reply for 60 s.
- A client is disconnected if 2 MB is waiting for it, if it takes none of what's waiting for 60 s, or after 24 hours with no traffic.
- There's no quota, so a crowd can hold up the others. 256 silent connections take every place for 24 hours. On a gene of 1,000 exons, 250 clients hold everyone up for about 5 s with a 64 KB edit each, and for up to 3 s with 16 refused undos each, which add as much to the start after a crash. With the longest `HISTORY` each, they take 1 s and 500 MB, whatever the memory limit. With 256 MB, 250 that don't read their notices make every edit `unavailable` for a minute.

**Stopping and saved data**
- A shutdown answers the requests that are being saved, drops those that haven't begun, and gives clients 3 s to read. If it can't save, it exits with 1 even if nothing has changed since the last save.
- With 256 MB and no history, 60,000 genes of ten exons can be saved whole and 90,000 can't, though they're accepted and kept in the log.
- A gene that was saved before the server kept history has one from the revision that it had then. A build from before the `span` step can't open today's data.
- If someone alters the saved history and corrects its checksum, a `GET` or an `UNDO` that needs an invalid revision gets `no-history`. An undo needs only the models just before its first revision and at its last. **An alteration that leaves a valid model isn't noticed.** `HISTORY` lists what's saved, and only gets `no-history` if that has a revision creating over 1,000 exons. A history that can't be read at all, as with a span whose ends are reversed, counts as damage at start-up.
