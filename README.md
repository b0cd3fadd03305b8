# Gene model curation server

Curators connect over TCP and edit the exons of gene models together. Each edit names the revision that its curator last saw. The server accepts it if it shares no exon with a later edit, overwrites no later span and keeps the reading frame, saves it, and tells the other clients. Every revision is kept, and can be read or undone.

    stet build
    tmp/main --listen 127.0.0.1:7000 --data data

There's no sign-in or encryption, so listen only where everyone who can connect may edit. Stop the server before you move or replace its data folder, or a confirmed edit can be left behind. A build from before the `span` step can't open data that this one has saved.

SIGTERM stops the server. It saves everything whole first, and waits up to 3 minutes for that, and then for any call that the disk is still busy with. So have your service manager wait longer before it kills. **Upgrade only after an exit with 0.**

| Exit code | Meaning |
|-|-|
| 0 | It stopped and saved, so another build can open the data |
| 1 | It couldn't save as it stopped, or something else failed. The log says why |
| 2 | An option is bad, or another build left the data without saving it whole |
| 3 | Another server is using the data |
| 4 | The data is damaged, or is from a newer build |
| 101, 102 | It panicked or ran out of memory, which can also happen partway through a save |

After a 1, a 101, a 102 or a kill, no confirmed edit is lost, but another build may refuse the data. Mend what the log names, by freeing disk space or allowing more memory (`STET_MEMORY=4G`, or the container's limit). Then start the same build again, and stop it, until it exits with 0.

The models are all in memory, and are saved together, so allow 4 MB for every 1,000 genes of ten exons.

History is in memory too, and is never dropped. For each revision, allow 0.5 KB, and 0.25 KB more for a span that it sets, for each exon that it touches or removes and for every 100 exons in its gene. So 1,000 one-exon edits to ordinary genes need 0.8 MB, and 1,000 edits that each touch 1,000 exons need 250 MB. A long history doesn't slow a request, but requests wait while everything is saved, about 50 ms for a million one-exon revisions.

With less memory, the server may log that its state is too large to be saved whole, or run out as it saves and exit. No edit is lost, but the folder keeps growing, and you can't upgrade until you've restarted with more memory. Each client that stops reading can hold 2 MB more, and so can each that asks for the longest `HISTORY`.

## A session
Try it with `nc 127.0.0.1 7000`. The lines marked `>` are the client's.

    > CREATE abc chr1 + 1-1000 151 560 101-200 301-400 501-600
    OK abc 1 chr1 + 1-1000 151 560 1:101-200:0 2:301-400:2 3:501-600:0
    > EDIT abc 1 move 1 101-201
    ERR phase exon 2 would go from phase 2 to 0
    > EDIT abc 1 split 2 311-340
    OK abc 2 chr1 + 1-1000 151 560 1:101-200:0 2:301-310:2 4:341-400:0 3:501-600:0
    > EDIT abc 1 move 2 304-400
    ERR conflict exon 2 was edited in revision 2
    > EDIT abc 1 move 3 501-650; stop 620
    OK abc 3 chr1 + 1-1000 151 620 1:101-200:0 2:301-310:2 4:341-400:0 3:501-650:0
    > LIST chr1
    OK 1 abc 3
    > HISTORY abc
    OK 2 2:2,4 3:3
    > UNDO abc 2
    OK abc 4 chr1 + 1-1000 151 620 1:101-200:0 2:301-400:2 3:501-650:0
    > GET abc 2
    OK abc 2 chr1 + 1-1000 151 560 1:101-200:0 2:301-310:2 4:341-400:0 3:501-600:0
    > EDIT abc 4 move 3 501-1200; span 101-1200
    OK abc 5 chr1 + 101-1200 151 620 1:101-200:0 2:301-400:2 3:501-1200:0

## The protocol
A request is one line, and gets one line back, in order. You can send several at once, if you read as you write.

| Request | Reply |
|-|-|
| `CREATE gene chromosome strand span start stop exon-span…` | The model, at revision 1 |
| `GET gene [revision]` | The model, at its latest revision or as it was answered at that one |
| `EDIT gene revision step; step; …` | The model, at its new revision |
| `UNDO gene first[-last]` | The model, at its new revision |
| `HISTORY gene [revision]` | `OK count revision:id,id,… …`, for the next 100 revisions after that one, or after the oldest that's kept |
| `LIST chromosome [skip]` | `OK count gene revision …`, for the next 500 genes, oldest first |

A model is `OK gene revision chromosome strand span start stop id:span:phase…`. Bases count from 1, and a span such as `101-200` includes both ends. The strand is `+` or `-`, and on both, exons are listed from the lowest position up. `start` is the first base of the start codon and `stop` is the last base of the stop codon, so on `-` the start is the higher. A phase is the coding length upstream of its exon, modulo three, which isn't how GFF3 counts it.

An edit's steps are taken in order, and it's accepted or rejected whole.

| Step | What it does | The exons that it touches |
|-|-|-|
| `move id span` | Gives an exon new ends | That one |
| `split id span` | Cuts an intron out of an exon. The higher part gets a new id | Both parts |
| `merge id next-id` | Joins two neighbors, with the intron between them, under the first id | Both |
| `start position`, `stop position` | Moves one end of the coding region | All from its old place to its new one |
| `span low-high` | Gives the gene a new span, wider or narrower | None |

An exon that an edit doesn't touch has to keep its phase. To change that on purpose, `move` it to where it already is.

A `span` can stand alone, or go before or after other steps, and if there are several, the last one counts. The exons are checked against the span that the edit ends with. No other step changes it, so a `move` beyond it needs a `span` too. It doesn't conflict with work on the exons, but it does if the span has been edited since the edit's revision.

`HISTORY` gives each revision's exons, which are those that it touched, created or removed, by ascending id. One with none is listed as `3:`. Its reply can be over a megabyte. A gene that was saved before the server kept history has one from the revision that it had then.

An earlier revision is checked whenever it's rebuilt. If someone has made it invalid in the saved data, and corrected the checksum, a `GET` or an `UNDO` that needs it gets `no-history` and changes nothing. **An alteration that leaves a valid model isn't noticed.** `HISTORY` rebuilds no model, so it lists what's saved, and only gets `no-history` if that has a revision creating over 1,000 exons. A history that can't be read at all, as with a span whose ends are reversed, counts as damage at start-up.

`UNDO` takes back the revisions from `first` to `last`, as one new revision.
- Each of their exons gets the ends that it had just before `first`. One that they created goes away, and one that they removed comes back under a new id, given from the lowest position up. If they moved the start or the stop, or set the span, that goes back too. Everything else stays as it is in the latest model.
- It counts as an edit that's based on `last`. Its exons are those of the revisions that still existed then, and those that it brings back. If they set the span, so does the undo. So it can conflict, it's checked and told to others like any edit, and it can itself be undone.
- A range that ends at the latest revision breaks no rule, so it's always a way back to an earlier model.

After each accepted `CREATE`, `EDIT` or `UNDO`, every other client gets `CHANGED gene revision chromosome`, which can come between replies. `GET` the gene before you base an edit on that revision.

A rejection is `ERR`, a code, and perhaps a reason. If it's about an exon, the next words are `exon ID`. A rejected request gives out no ids, so the higher part of a split goes by the id of the exon that it's cut from, and an exon that an undo would bring back goes by the id that it had.

| Code | Meaning |
|-|-|
| `conflict` | One of the edit's exons has been edited since its revision, or an accepted edit or undo has taken it away. Or it sets the span, and that has been edited since, as in `ERR conflict the span was edited in revision 3` |
| `phase` | The frame breaks at this exon. It's the first one downstream that's untouched and would change phase, or else the one where the coding region would end mid-codon |
| `outside`, `overlap`, `coding` | An exon would lie beyond the gene's span or reach the next one, an undo would put one onto or past one that stays, or the start or the stop is misplaced |
| `split`, `merge` | The intron isn't inside the exon, the exons aren't neighbors, or a step names an exon that an earlier step merges away. To join three, write `merge 1 2; merge 1 3` |
| `exists`, `no-gene`, `no-exon`, `revision` | The name is taken, or there's no such gene, exon or revision. Revision 1 can't be undone |
| `no-history` | The request needs a model from before the gene's history starts, or one that can't be rebuilt as a valid one |
| `too-many-exons` | A gene can have 1,000 |
| `unavailable` | The disk or the memory is full or failing. Nothing was done |
| `unknown` | The disk failed, and the edit may have been saved. Every connection is then closed |
| `syntax` | The line isn't a request, or is over 64 KB. The connection is then closed |

Before either close you get every reply that you're owed, whole, and then the end of the connection. Whatever else you've written, or go on to write, is dropped. Close your side when you come to the end. If you don't, the server closes it once your system has had the last reply for 60 s, or has gone 60 s without taking any of what's waiting.

If you get `unknown` or no reply, it's safe to reconnect and send the same edit or undo. If it was saved, it conflicts with itself. Someone else's edit can cause the same conflict, so `GET` the gene to see which it was.

## What's proved
The proofs go from a parsed request to its answer and the models that it leaves. They assume that the disk and the memory hold up, so they don't cover `unavailable`, which any request can get, or `unknown`, whose edit may have been saved. They take it that a curator has seen the revision that their request names, and that a restart goes on from the last accepted edit. What they say of earlier revisions and undos takes it that the saved history hasn't been altered. Restoring a backup breaks that, so curators must then `GET` their genes again. The proofs' terms are in src/rules.stet, src/edit_rules.stet, src/undo_rules.stet and src/past_rules.stet.

**Every saved model**
- It's valid. That means that it has at most 1,000 exons, which are sorted, don't overlap and lie within the gene. The start and the stop are in exons, and the stop isn't upstream of the start. Each phase is the coding length before its exon modulo three, and the total is a multiple of three.
- The server checks that whenever it makes a model, reads one from disk or rebuilds an earlier revision. What's proved is that the check passes exactly the valid models.
- No two exons have the same id, and an id that has gone never comes back.
- The gene's chromosome and strand never change. An edit leaves the span that its last `span` step gives, or else the one that the gene had.
- The checks at start-up accept every gene that the server can make, and leave it as it was.

**Each request**
- A `CREATE` is accepted exactly if its name is free and its model is valid, and it saves that model.
- An `EDIT` gives the model that its steps describe. It's accepted exactly if:
  - its gene, its revision and the exons that it names exist;
  - none of its exons has been touched since that revision, nor has the span if it sets that;
  - each split is inside its exon, each merge joins an exon to the next one, which begins after it ends, and no step names an exon that an earlier one merged away;
  - the result is valid, and no untouched exon changes phase.
- An edit that only has `span` steps leaves every exon, every phase, the start and the stop as they were. One such step is accepted exactly if its gene and revision exist, the exons lie within it and the span hasn't been edited since, whoever has edited the exons.
- An `UNDO` gives the model that the protocol above describes. It's accepted exactly if:
  - its revisions are in the gene's history, and so is the one before them;
  - none of its exons has been touched or removed since the last of them, nor has the span been set if it restores that;
  - no exon would go back onto or past one that stays;
  - the result is valid, and no other exon changes phase.
- An `UNDO` that ends at the latest revision is always accepted, if the revision before its first is kept. It gives the earlier model's exon ends, start, stop and span again.
- An exon that an edit or an undo doesn't touch keeps its id, ends, phase and number of coding bases. So does every exon that was edited after the revision that it's based on.
- An accepted edit or undo raises its gene's revision by exactly one, and changes no other gene. A rejected request changes nothing.
- The reason for a rejection is true, though a request with several faults may get any of them. A `conflict` is always with an accepted edit or undo, though an exon that an undo took away is called merged.
- A rejection names only ids that the gene has given out, or that the request named. A `CREATE`'s exons keep their numbers, and an exon that a split or an undo would make goes by the id that the protocol above describes.
- If a request's only fault is the frame, the rejection names the first exon, in the direction of transcription, that's untouched and would change phase or that would end the coding region mid-codon.
- `GET` answers with the saved model. `LIST` answers with the right page of the chromosome's genes, oldest first, and their latest revisions.
- The past never changes. Whatever requests follow, `GET` with a revision answers with the model that was answered then, and is refused only if that revision isn't kept or doesn't exist yet.
- `HISTORY` answers with the right page of revisions. Each has the ids of the exons that it touched or removed, and the ids that it gave out.

**Any series of accepted edits to a gene, with undos among them** (src/series.stet)
- A stale edit shares no exon with any edit accepted since its revision. That includes exons which those edits created or removed. Each edit's exons are found on the model that it was applied to.
- Nobody moves the start without having seen the last edit that moved it. The same goes for the stop, and for the span.
- An edit or an undo that's sent again is never accepted twice.
- The exons that an undo takes back or restores are exactly those of the revisions that it names. It restores the span exactly if one of them set that.

**Panics.** One would end the server, and the other proofs say nothing of a request that panics. No index or sum in src/ can cause one, short of a count that passes 2^56. There are also five explicit panics, which each say what they assume. None can be reached by a `GET`, a `HISTORY` or a `LIST`, or by rebuilding an undo's models, however the history has been altered. Running out of memory and the libraries' own code aren't covered.

## What's only tested
- Parsing requests, wording replies, and sending each reply to the client that asked.
- Notices, slow clients, the limits on connections, and that a close loses no replies.
- Writing the models and their history to disk and reading them back, opening data from before there was any history or a span could change, and recovery from crashes and disk faults. That includes that a restart goes on from the last accepted edit, and that another build opens the data after an exit with 0.
- That a crowd's refused undos hold up neither other curators nor a restart for 5 s.
- That concurrent curators' replies match some serial order of their edits and undos. This is compared with a plain version of the rules that shares nothing with the code or the proofs.
