# Gene model curation server

This server lets several genome curators correct gene models at the same time without overwriting each other's work. A curator can move, split and merge exons, move the start and the stop of the coding region, and widen or narrow a gene.

Each edit names the revision of the model that its curator last saw. The server refuses the edit if a colleague has since changed the same exons, or if it would break the reading frame. Otherwise it saves the edit and tells the other curators. Every revision is kept, and can be read again or undone. The server has no sequence, so it doesn't check codons or splice sites.

## Try it
Build the server and start it. It keeps its models in the folder `data`, which it creates.

    stet build
    tmp/main --listen 127.0.0.1:7000 --data data

Any program that sends lines over TCP can be a client, such as `nc 127.0.0.1 7000`. This example needs only bash, in a second terminal. It creates a gene with three exons and edits it, and the comments show the replies.

```bash
exec 3<>/dev/tcp/127.0.0.1/7000
ask() { echo "$1" >&3; read -r reply <&3; echo "$reply"; }

ask 'CREATE abc chr1 + 1-1000 151 560 101-200 301-400 501-600'
# OK abc 1 chr1 + 1-1000 151 560 1:101-200:0 2:301-400:2 3:501-600:0
ask 'EDIT abc 1 move 1 101-201'
# ERR phase exon 2 would go from phase 2 to 0
ask 'EDIT abc 1 split 2 311-340'
# OK abc 2 chr1 + 1-1000 151 560 1:101-200:0 2:301-310:2 4:341-400:0 3:501-600:0
ask 'EDIT abc 1 move 2 304-400'
# ERR conflict exon 2 was edited in revision 2
ask 'EDIT abc 1 move 3 501-650; stop 620'
# OK abc 3 chr1 + 1-1000 151 620 1:101-200:0 2:301-310:2 4:341-400:0 3:501-650:0
ask 'HISTORY abc'
# OK 2 2:2,4 3:3
ask 'UNDO abc 2'
# OK abc 4 chr1 + 1-1000 151 620 1:101-200:0 2:301-400:2 3:501-650:0
```

The first edit is refused because one more base would shift the frame. The split makes revision 2, so the next two edits are stale. The one to exon 2 conflicts with the split, but the one to exon 3 is accepted. The undo then takes back the split and leaves that later edit in place.

## The protocol
A request is one line, and gets one line back, in order. You can send several at once, if you read as you write. NOTES.md has the finer points and the limits.

| Request | Reply |
|-|-|
| `CREATE gene chromosome strand span start stop exon-span…` | The model, at revision 1 |
| `GET gene [revision]` | The model, at its latest revision or at that one |
| `EDIT gene revision step; step; …` | The model, at its new revision |
| `UNDO gene first[-last]` | The model, at its new revision |
| `HISTORY gene [revision]` | `OK count revision:id,id,… …`, for the next 100 revisions after that one, or after the oldest that's kept |
| `LIST chromosome [skip]` | `OK count gene revision …`, for the next 500 genes, oldest first |

After each accepted `CREATE`, `EDIT` or `UNDO`, every other client gets the notice `CHANGED gene revision chromosome`, which can come between replies. `GET` the gene before you base an edit on that revision.

### Models
A model is written as `OK gene revision chromosome strand span start stop id:span:phase…`.
- Bases count from 1, and a span such as `101-200` includes both ends.
- The strand is `+` or `-`. On both, exons are listed from the lowest position up, and a new gene's get the ids 1, 2, 3 and so on in that order.
- `start` is the first base of the start codon and `stop` is the last base of the stop codon, so on `-` the start is the higher.
- A phase is the coding length upstream of its exon, modulo three, which isn't how GFF3 counts it. On `-`, upstream means higher positions.

### Edits
An edit's steps are taken in order, and it's accepted or rejected whole.

| Step | What it does | The exons that it touches |
|-|-|-|
| `move id span` | Gives an exon new ends | That one |
| `split id span` | Cuts an intron out of an exon. The higher part gets a new id | Both parts |
| `merge id next-id` | Joins two neighbors, with the intron between them, under the first id | Both |
| `start position`, `stop position` | Moves one end of the coding region | All from its old place to its new one |
| `span low-high` | Gives the gene a new span, wider or narrower | None |

An exon that an edit doesn't touch has to keep its phase. To change that on purpose, `move` it to where it already is.

The exons have to lie within the span that the edit ends with, so a `move` beyond the gene needs a `span` step too, before or after it. If there are several, the last one counts. A `span` conflicts only with another change to the span.

### History and undo
`HISTORY` lists the exons that each revision touched, created or removed, by ascending id. A revision with none is listed as `3:`. The reply can be over a megabyte.

`UNDO` takes back the revisions from `first` to `last`, as one new revision.
- Each of their exons gets the ends that it had just before `first`. One that they created goes away, and one that they removed comes back under a new id, given from the lowest position up. If they moved the start or the stop, or set the span, that goes back too. Everything else stays as it is.
- It counts as an edit that's based on `last`, and that touches what it takes back. So it can conflict, it's checked like any edit, and it can itself be undone.
- A range that ends at the latest revision breaks no rule, so it's always a way back to an earlier model.

### Rejections
A rejection is `ERR`, a code, and perhaps a reason. If it's about an exon, the next words are `exon ID`. A rejected request gives out no ids, so the higher part of a split goes by the id of the exon that it's cut from, and an exon that an undo would bring back goes by the id that it had.

| Code | Meaning |
|-|-|
| `conflict` | One of the edit's exons, or the span if it sets that, has been edited since its revision. An exon that has gone is said to be merged, even if an undo removed it |
| `phase` | The frame breaks at this exon. It's the first one downstream that's untouched and would change phase, or else the one where the coding region would end mid-codon |
| `outside` | An exon would lie beyond the gene's span |
| `overlap` | An exon would reach the next one, or an undo would put one onto or past one that stays |
| `coding` | The start or the stop isn't in an exon, or the stop comes first |
| `split` | The intron isn't inside the exon |
| `merge` | The exons aren't neighbors, or a step names one that an earlier step merges away. To join three, write `merge 1 2; merge 1 3` |
| `exists` | The gene's name is taken |
| `no-gene`, `no-exon`, `revision` | There's no such gene, exon or revision. Revision 1 can't be undone |
| `no-history` | The request needs a revision that wasn't kept, or that can't be rebuilt as a valid model |
| `too-many-exons` | A gene can have 1,000 |
| `unavailable` | The disk or the memory is full or failing. Nothing was done |
| `unknown` | The disk failed, and the edit may have been saved. Every connection is then closed |
| `syntax` | The line isn't a request, or is over 64 KB. The connection is then closed |

Before either close you get every reply that you're owed, and anything else that you've sent is dropped. Close your side when you come to the end.

If you get `unknown` or no reply, it's safe to reconnect and send the same edit or undo. If it was saved, it conflicts with itself. Someone else's edit can cause the same conflict, so `GET` the gene to see which it was.

## Operating the server
There's no sign-in or encryption, so listen only where everyone who can connect may edit.

### Stopping and upgrading
SIGTERM stops the server. It first saves everything whole, and waits up to 3 minutes for that, and then for any call that the disk is still busy with. So have your service manager wait longer before it kills. **Upgrade only after an exit with 0.**

| Exit code | Meaning |
|-|-|
| 0 | It stopped and saved, so another build can open the data |
| 1 | It couldn't save as it stopped, or something else failed. The log says why |
| 2 | An option is bad or missing, or another build left the data without saving it whole |
| 3 | Another server is using the data |
| 4 | The data is damaged, or is from a newer build |
| 101, 102 | It panicked or ran out of memory, which can also happen partway through a save. Treat this like a 1 |

After a 1 or a kill, no confirmed edit is lost, but another build may refuse the data. Mend what the log names, by freeing disk space or allowing more memory. Then start the same build again, and stop it, until it exits with 0.

### The data folder
Stop the server before you move or replace the folder, or a confirmed edit can be left behind. If you restore a backup, or anything else cuts the log short, revision numbers are used again. Curators must then `GET` their genes again, or they could overwrite work that they haven't seen.

### Memory
The models and their history are all in memory, and history is never dropped. Set the limit with `STET_MEMORY=4G`, or as the container's.

| For | Allow |
|-|-|
| 1,000 genes of ten exons | 4 MB |
| Each revision | 0.5 KB, and 0.25 KB more for a span that it sets, for each exon that it touches or removes, and for every 100 exons in its gene |
| Each client that stops reading, or asks for the longest `HISTORY` | 2 MB |

So 1,000 ordinary edits need 0.8 MB, and 1,000 edits that each touch 1,000 exons need 250 MB. With less memory, the server may log that its state is too large to be saved whole, or run out as it saves. No edit is lost, but the folder keeps growing, and you can't upgrade until you've restarted with more.

A long history doesn't slow a request, but requests wait while everything is saved. That takes about 50 ms for a million ordinary revisions.

## What's proved
The compiler has proved the following for every request, from when it has been read to when its answer is decided.

**Your work is safe from others.**
- An edit or an undo is never accepted if it shares an exon with one that its curator hadn't seen. Nor is it if they both move the start, both move the stop or both set the span. An edit's exons are those that it touches on the model that it's applied to.
- An exon that a request doesn't touch keeps its id, its ends, its phase and its number of coding bases. An edit that only sets the span leaves every exon, the start and the stop as they were.
- An accepted edit or undo raises its gene's revision by exactly one, and changes no other gene. A rejected one changes nothing, and one that's sent again is never accepted twice.

**Every saved model is valid.**
- It has at most 1,000 exons, which are sorted, don't overlap and lie within the gene. The start and the stop are in exons, in the right order. Every phase is right, and the coding region is a whole number of codons.
- The server checks that whenever it makes, loads or rebuilds a model. What's proved is that the check passes every valid model and no other, and that loading leaves a gene as it was.
- A gene keeps its chromosome and its strand. No two of its exons have the same id, and an id that has gone never comes back.

**You get what you asked for.**
- A `CREATE`, an `EDIT` or an `UNDO` that breaks no rule of the protocol is accepted, however old its revision, and gives the model that the protocol describes.
- An undo takes back the exons and the span of just the revisions that it names. One that ends at the latest revision is always accepted, if the revision before its first is kept, and gives that revision's exon ends, start, stop and span again.
- The reason for a rejection is true, though a request with several faults may get any of them. It names only ids that the gene has given out or that the request named. If the only fault is the frame, it names the first exon at which that breaks.
- `GET`, `HISTORY` and `LIST` give the right answers, and a revision always reads back as it was first answered.

**The server doesn't crash on a request,** so far as its own arithmetic and lookups in lists go, short of a count that passes 2^56. Reading an altered history can't crash it either. That leaves out running out of memory, the libraries' code, and five places where the server stops on purpose if something that it relies on is false. The other proofs say nothing of a request that crashes.

The proofs take four things as given: the disk and the memory hold up, so there's no `unavailable` or `unknown`; a restart goes on from the last accepted edit; nobody has altered the saved history; and curators have seen the revisions that they name.

## What's only tested
- The server reads each request and words each reply correctly, and sends the reply to the client that asked.
- Notices arrive in order, slow clients and the limits on connections are handled as described, and a close loses no replies.
- Confirmed edits and their history survive restarts, crashes and disk faults. Data from earlier builds still opens, and so does the data after any exit with 0.
- Curators who work at the same time get the answers that they would have got by taking turns. The test compares those with a separate, plain version of the rules.
- A crowd's refused undos hold up neither other curators nor a restart for 5 s.

To run the proofs and the tests, use `stet prove --thorough` and `stet test --thorough --scripts`. AGENTS.md has a map of the code.
