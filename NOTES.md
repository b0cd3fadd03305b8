# Notes

## Open questions
- **What does it take to "preserve reading-frame phase"?** SPEC.md could mean only that the coding length stays a multiple of three. We also reject an edit that would change the phase of an exon that it doesn't touch, so two shifts that cancel out can't garble the exons between them. A curator who means to do that names those exons in the edit.
- **Which exons are those of an edit that moves the start or the stop?** We count the exon that held it, the one that will, and all those between.
- **What comes "before" an exon on the reverse strand?** We count in the direction of transcription, so the exons at higher positions. Exons are sorted by position on both strands.
- **Who may edit?** SPEC.md names no accounts, so anyone who can connect may.

## What must always hold
1. My work is never overwritten by someone who hadn't seen it. An edit based on an older revision is accepted only if it shares no exon with any edit accepted since.
2. In every saved model, the exons are sorted, don't overlap and lie within the gene.
3. Every saved model is in frame. Each exon's phase is the coding length before it modulo three, and the whole coding length is a multiple of three.
4. An edit leaves the exons that it doesn't touch as they were, phase included. If it would break the frame, I'm told at which exon.
5. An accepted edit raises the revision by exactly one, and a rejected one changes nothing.
6. Once I'm told that my edit was accepted, it survives a crash.
7. While I'm connected, I hear of everyone else's accepted edits, once each and in order.
8. An edit that breaks no rule is accepted, however old its revision, and does what its steps say. If I send it again, it isn't applied twice.
9. An id names one exon of its gene, and is never used again.

## Other rules
- A name is 1 to 64 visible ASCII characters, and case matters. A gene's name is unique across chromosomes.
- Positions go up to 10^12. A number that's out of range, or a span whose ends are reversed, is a syntax error.
- Every gene has a coding region. A gene can't be deleted, and its name, chromosome, strand and span never change.
- The server has no sequence, so it doesn't check codons or splice sites, and two exons may have no bases between them.
- A new gene's exons get the ids 1, 2, 3 and so on, from the lowest position up.
- A move can't take an exon past its neighbor, and a step can't name an exon that its own edit creates.
- A step that changes nothing still touches its exons, and its edit still raises the revision.
- A stale edit is checked against the latest model, so it can be disjoint from the others and still be rejected, as for an overlap.
- A line may end in LF or CR LF. A last line with no ending is dropped.
- Notices begin no later than a connection's first reply, and missed ones aren't sent again. After reconnecting, compare revisions with `LIST`.
- An edit that got `unknown` never gets a notice. `GET` and `LIST` are `unavailable` until it's settled, so a new connection can't read around it.
- Up to 256 clients can be connected, and any more wait.
- A client is disconnected if 2 MB is waiting for it, if it takes none of what's waiting for 60 s, or after 24 hours with no traffic.
- A shutdown answers the requests that are being saved, drops those that haven't begun, and gives clients 3 s to read.
