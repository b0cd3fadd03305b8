# Notes

## Open questions
- **What does it take to "preserve reading-frame phase"?** SPEC.md could mean only that the coding length stays a multiple of three. We also reject an edit that would change the phase of an exon that it doesn't touch, so two shifts that cancel out can't garble the exons between them. A curator who means to do that names those exons in the edit.
- **Which exons are those of an edit that moves the start or the stop?** We count the exon that held it, the one that will, and all those between.
- **What comes "before" an exon on the reverse strand?** We count in the direction of transcription, so the exons at higher positions. Exons are sorted by position on both strands.
- **Who may edit?** SPEC.md names no accounts, so anyone who can connect may. They can also crowd the others out: 256 silent connections take every place for 24 hours, and 250 that each send a 64 KB edit to a gene of 1,000 exons hold everyone up for about 5 s. With 256 MB of memory, 250 that don't read their notices make every edit `unavailable` for a minute. The alternative is sign-in, or a quota for each address.
- **Which model are a stale edit's exons found on?** We use the latest. For `start` and `stop`, the curator's own revision can give more: `stop 54; stop 4` is accepted though the exon that held 54 has since been moved beyond it. That exon isn't changed. The alternative is to keep every revision, and reject such an edit.
- **How large is the genome?** We save it whole, which takes the memory that README.md gives. With 256 MB, 60,000 genes of ten exons can be saved that way and 90,000 can't, though they're accepted and kept in the log. The alternative is to save a gene at a time, in a format that earlier builds couldn't read.
- **Will a backup ever be restored?** Revisions would then be used again, as they are if the log is cut short by something else after a crash. An edit from a client that remembers a lost revision could overwrite work that it hadn't seen. We leave it to curators to `GET` their genes again. The alternative is for each edit to name the data's generation too.

## What must always hold
1. My work is never overwritten by someone who hadn't seen it. An edit based on an older revision is accepted only if it shares no exon with any edit accepted since.
2. In every saved model, the exons are sorted, don't overlap and lie within the gene.
3. Every saved model is in frame. Each exon's phase is the coding length before it modulo three, and the whole coding length is a multiple of three.
4. An edit leaves the exons that it doesn't touch as they were, phase included. If it would break the frame, I'm told at which exon.
5. An accepted edit raises the revision by exactly one, and a rejected one changes nothing. `unknown` means that it could be either.
6. Once I'm told that my edit was accepted, it survives a crash.
7. While I'm connected, I hear of everyone else's accepted edits, once each and in order.
8. An edit that breaks no rule is accepted, however old its revision, and does what its steps say. If I send it again, it isn't applied twice.
9. An id names one exon of its gene, and is never used again.

## Other rules
- A name is 1 to 64 visible ASCII characters, and case matters. A gene's name is unique across chromosomes.
- Positions go up to 10^12. A number that's out of range, or a span whose ends are reversed, is a syntax error.
- Every gene has a coding region. A gene can't be deleted, and its name, chromosome, strand and span never change.
- The server has no sequence, so it doesn't check codons or splice sites, and two exons may have no bases between them.
- A new gene's exons get the ids 1, 2, 3 and so on, from the lowest position up.
- A move can't take an exon past its neighbor, and a step can't name an exon that its own edit creates.
- A step that changes nothing still touches its exons, and its edit still raises the revision.
- A stale edit is checked against the latest model, so it can be disjoint from the others and still be rejected, as for an overlap.
- A line may end in LF or CR LF. A last line with no ending is dropped.
- Notices begin no later than a connection's first reply, and missed ones aren't sent again. After reconnecting, compare revisions with `LIST`.
- An edit that got `unknown` never gets a notice. `GET` and `LIST` are `unavailable` until it's settled, so a new connection can't read around it.
- Up to 256 clients can be connected, and any more wait.
- A client is disconnected if 2 MB is waiting for it, if it takes none of what's waiting for 60 s, or after 24 hours with no traffic.
- A shutdown answers the requests that are being saved, drops those that haven't begun, and gives clients 3 s to read.
