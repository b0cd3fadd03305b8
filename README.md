# Gene model curation server

Curators connect over TCP and edit the exons of gene models together. Each edit names the revision that its curator last saw. The server accepts it if it shares no exon with a later edit and keeps the reading frame, saves it, and tells the other clients.

    stet build
    tmp/main --listen 127.0.0.1:7000 --data data

There's no sign-in or encryption, so listen only where everyone who can connect may edit. SIGTERM stops the server. After a crash, start the same build again before you upgrade.

The models are all in memory, and are saved together, so allow 4 MB for every 1,000 genes of ten exons. With less, the server may log that its state is too large to be saved whole. No edit is lost, but the folder keeps growing, and you can't upgrade until you've restarted with more memory. Each client that stops reading can hold 2 MB more.

## A session
Try it with `nc 127.0.0.1 7000`. The lines marked `>` are the client's.

    > CREATE abc chr1 + 1-1000 151 560 101-200 301-400 501-600
    OK abc 1 chr1 + 1-1000 151 560 1:101-200:0 2:301-400:2 3:501-600:0
    > EDIT abc 1 move 1 101-201
    ERR phase exon 2 would go from phase 2 to 0
    > EDIT abc 1 split 2 311-340
    OK abc 2 chr1 + 1-1000 151 560 1:101-200:0 2:301-310:2 4:341-400:0 3:501-600:0
    > EDIT abc 1 move 2 304-400
    ERR conflict exon 2 was edited in revision 2
    > EDIT abc 1 move 3 501-650; stop 620
    OK abc 3 chr1 + 1-1000 151 620 1:101-200:0 2:301-310:2 4:341-400:0 3:501-650:0
    > LIST chr1
    OK 1 abc 3

## The protocol
A request is one line, and gets one line back, in order. You can send several at once, if you read as you write.

| Request | Reply |
|-|-|
| `CREATE gene chromosome strand span start stop exon-span…` | The model, at revision 1 |
| `GET gene` | The model |
| `EDIT gene revision step; step; …` | The model, at its new revision |
| `LIST chromosome [skip]` | `OK count gene revision …`, for the next 500 genes, oldest first |

A model is `OK gene revision chromosome strand span start stop id:span:phase…`. Bases count from 1, and a span such as `101-200` includes both ends. The strand is `+` or `-`, and on both, exons are listed from the lowest position up. `start` is the first base of the start codon and `stop` is the last base of the stop codon, so on `-` the start is the higher. A phase is the coding length upstream of its exon, modulo three, which isn't how GFF3 counts it.

An edit's steps are taken in order, and it's accepted or rejected whole.

| Step | What it does | The exons that it touches |
|-|-|-|
| `move id span` | Gives an exon new ends | That one |
| `split id span` | Cuts an intron out of an exon. The higher part gets a new id | Both parts |
| `merge id next-id` | Joins two neighbors, with the intron between them, under the first id | Both |
| `start position`, `stop position` | Moves one end of the coding region | All from its old place to its new one |

An exon that an edit doesn't touch has to keep its phase. To change that on purpose, `move` it to where it already is.

After each accepted `CREATE` or `EDIT`, every other client gets `CHANGED gene revision chromosome`, which can come between replies. `GET` the gene before you base an edit on that revision.

A rejection is `ERR`, a code, and perhaps a reason. If it's about an exon, the next words are `exon ID`.

| Code | Meaning |
|-|-|
| `conflict` | One of the edit's exons has been edited since its revision, or an accepted edit has merged it away |
| `phase` | The frame breaks at this exon. It's the first one downstream that's untouched and would change phase, or else the one where the coding region would end mid-codon |
| `outside`, `overlap`, `coding` | An exon would leave the gene or reach the next one, or the start or the stop is misplaced |
| `split`, `merge` | The intron isn't inside the exon, the exons aren't neighbors, or a step names an exon that an earlier step merges away. To join three, write `merge 1 2; merge 1 3` |
| `exists`, `no-gene`, `no-exon`, `revision` | The name is taken, or there's no such gene, exon or revision |
| `too-many-exons` | A gene can have 1,000 |
| `unavailable` | The disk or the memory is full or failing. Nothing was done |
| `unknown` | The disk failed, and the edit may have been saved. Every connection is then closed |
| `syntax` | The line isn't a request, or is over 64 KB. The connection is then closed |

If you get `unknown` or no reply, it's safe to reconnect and send the same edit. If it was saved, it conflicts with itself. Someone else's edit can cause the same conflict, so `GET` the gene to see which it was.

## What's proved
The proofs go from a parsed request to its answer and the models that it leaves. They assume that the disk and the memory hold up, so they don't cover `unavailable`, which any request can get, or `unknown`, whose edit may have been saved. Their terms are in src/rules.stet and src/edit_rules.stet.

**Every saved model**
- The exons are sorted, don't overlap and lie within the gene, and the start and the stop are in exons. Each phase is the coding length before its exon modulo three, and the total is a multiple of three. The server checks all this on each edit and each load, and what's proved is that exactly the valid models pass.
- No two exons have the same id, and an id that has gone never comes back. A load checks that they're distinct, too.
- The gene's chromosome, strand and span never change.
- The checks on a load accept every gene that the server can make, and leave it as it was.

**Each request**
- A `CREATE` is accepted exactly if its name is free and its model is valid, and it saves that model.
- An `EDIT` is accepted exactly if it's fair. That means that its gene, revision and exons exist, none of the exons that it touches has been touched since that revision, each step makes sense where it comes, and the result is a valid model in which no untouched exon has changed phase. The new model is what its steps say.
- An exon that an edit doesn't touch keeps its id, ends, phase and number of coding bases. So does every exon that was edited after the revision that the edit names.
- An accepted edit raises its gene's revision by exactly one, and changes no other gene. A rejected request changes nothing.
- The reason for a rejection is true, though a request with several faults may get any of them. A `conflict` is always with an accepted edit. If a request's only fault is the frame, the rejection names the first exon, in the direction of transcription, that's untouched and would change phase or that would end the coding region mid-codon.
- `GET` answers with the saved model. `LIST` answers with the right page of the chromosome's genes, oldest first, and their latest revisions.

**Any series of accepted edits to a gene** (src/history.stet)
- A stale edit shares no exon with any edit accepted since its revision. That includes exons which those edits created or merged away. Each edit's exons are found on the model that it was applied to.
- Nobody moves the start or the stop without having seen its last move.
- An edit that's sent again is never accepted twice.

**Panics.** One would end the server, and the other proofs say nothing of a request that panics. No index or sum in src/ can cause one, short of a count that passes 2^56. There are also five explicit panics, which each say what they assume. Running out of memory and the libraries' own code aren't covered.

## What's only tested
- Parsing requests, wording replies, and sending each reply to the client that asked.
- Notices, slow clients, and the limits on connections.
- Writing the models to disk and reading them back, and recovery from crashes and disk faults. That includes that a restart goes on from the last accepted edit, which the proofs about a series of edits take as given.
- That concurrent curators' replies match some serial order of their edits. This is compared with a plain version of the rules that shares nothing with the code or the proofs.
