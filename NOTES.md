# Notes

## Open questions
- **What does it take to "preserve reading-frame phase"?** SPEC.md could mean only that the coding length stays a multiple of three. We also reject an edit that would change the phase of an exon that it doesn't touch, so two shifts that cancel out can't garble the exons between them. A curator who means to do that names those exons in the edit.
- **Which exons are those of an edit that moves the start or the stop?** We count the exon that held it, the one that will, and all those between.
- **What comes "before" an exon on the reverse strand?** We count in the direction of transcription, so the exons at higher positions. Exons are sorted by position on both strands.
- **Who may edit?** SPEC.md names no accounts, so anyone who can connect may.

## What must always hold
1. My work is never overwritten by someone who hadn't seen it. An edit based on an older revision is accepted only if it shares no exon with any edit accepted since.
2. In every saved model, the exons are sorted, don't overlap and lie within the gene.
3. Every saved model is in frame. Each exon's phase is the coding length before it modulo three, and the whole coding length is a multiple of three.
4. An edit leaves the exons that it doesn't touch as they were, phase included. If it would break the frame, I'm told at which exon.
5. An accepted edit raises the revision by exactly one, and a rejected one changes nothing.
6. Once I'm told that my edit was accepted, it survives a crash.
7. While I'm connected, I hear of everyone else's accepted edits, once each and in order.
