# Notes
README.md explains the words that are used here.

## Rules that must always hold
1. An episode's current length always equals its finished eighths plus its open eighths.
2. Renumbering, moving, splitting or merging scenes never costs finished work. Nor does splitting, merging or rejoining a part's unchanged lines, whatever has become of its other pieces, within the limits that README.md gives.
3. Changing a part's cast, setting or dialogue always reopens it, however it came to be finished.
4. Footage of a cut scene counts again if the scene returns unchanged.
5. Nothing is called finished unless an editor accepted footage of all of it as it's now written. So a piece that returns unchanged is never finished by footage of another place in its whole.
6. Every open part is listed under its location and under each of its actors, and no other part is.
7. Nobody's revision, report or review is lost because someone else sent theirs at the same time.
8. Every eighth still to film counts exactly once, as planned, at risk or unplanned. No part is ever on two days, whatever is sent at the same time.
9. An actor is never called while away, or by two units on one date, unless the call sheets show it.
10. The plan never changes what's finished, or blocks a revision, report, review or absence.
11. Each part in a report's `carried` is on the new day and no other, after the parts that were already there, which keep their order.
12. A report, a call for a retake, or a revision that only renumbers or moves parts never finishes a part, even a piece or a rejoined whole.

## Other rules
These are the ones that neither SPEC.md nor README.md gives.

### Parts, takes and revisions
- One server holds one serial, and all of its crew can read all of its episodes.
- A part's id only means something in its episode, so one that moves to another episode is new there.
- A part that's changed and then changed back is open, whatever the change was. Its first take fits again.
- A part is finished while any take that fits it is accepted, so to reopen it, call for a retake of each accepted one. The latest verdict on a take counts.
- Footage from old pages is recorded, but accepting it gets 409 `outdated_take` if the part has changed. A cut part's takes can still be reported and reviewed. Accepting a take that fits only cut pieces gets 201, even if their whole has since changed.
- A part whose length alone changes stays finished, at its new length.
- A name, location or line that has nothing but dropped invisible characters is refused as blank. Where one like that was already saved, the actor or line is left out, and the location is `?`.
- A revision that isn't based on the latest gets 409 `stale_revision`.
- A revision or a report with a mistake in it is refused, and none of it is saved. Either may have no scenes.
- Nothing closes on the air date, and nothing is deleted. A take that was reported by mistake is set aside by calling for a retake.

### Splitting
- A `split_from` has to be given when the piece first appears, and name a part that an earlier revision had and this one doesn't.
- A split can be moved to another line, and keep the whole's work, if the whole returns first, even to be cut again, or if the pieces get new ids. Otherwise the same pieces have other dialogue, so they reopen, and an editor can accept the whole's take again.
- If a split is moved after a piece was rewritten, the unchanged lines keep their work, and the new piece that has rewritten lines is `not_filmed`.
- A revision that would count a line of a take for two parts gets 400, so give one of them a new id and no `split_from`. An acceptance that would gets 409 `footage_used_twice`, so name the piece that it's for. Likewise, when an accepted piece is split, or a split piece is accepted, its pieces can't count a line more often than it has it.
- When a silent piece is split off, its whole's unchanged pieces can come to at most an eighth more than the whole, or the revision gets 400. That's so even if the whole has no takes, and however many pieces there are. After that, their lengths can change like any part's. A split with no silent piece can have any length, and a new part with no `split_from` is always allowed.
- Lengths are checked in the same way when a cut part returns, or comes back in new pieces, and that puts a silent piece beside its whole or beside a piece that it has never been in the script with. The whole is the smallest that they're both in. It counts too if it's there, with or without `split_from`. Changing it doesn't let its earlier pieces off.

### Verdicts on pieces
- A verdict's `piece` has to come from the part that was filmed, or it gets 400. So a retake of a piece's own take reaches every other piece that only has it through their whole.
- A retake of one piece spares the pieces that are in the script beside it. Of the take's other pieces, such as those of an earlier split, it reaches any that shares a line with it, and all of them if either is silent, or if its lines have been rewritten and aren't a run of the take's. Accepting one piece reaches only the pieces that were split from it and have a run of its lines, though its lines then count for others as below.
- Accepting a take for a piece only withdraws that piece's retake if it still has the same lines. Once no retake stands, each part that the take fits has it back as it was, accepted or unreviewed.
- If a split is undone, the whole has its own takes back, less any that a piece still needs a retake of. A take that's accepted for every piece in the script counts for the whole and its other splits, if those pieces join up into its lines. If it repeats a line, they're joined in script order or else longest first, and no other order is tried. If it has ever had a silent piece, even one that has since been rewritten, they also need all of its length, and no silent piece may have been turned down.
- Recasting a whole doesn't end its cut pieces' own acceptances. If it's changed back it's open, but its old pieces return finished, and then count for it.

### Joining pieces
- Pieces with takes of their own join up into their whole in the same way, whether or not they've been cut. If it has had a silent piece, they have to have been in the script together. It keeps that work even if a piece is changed before it returns.
- Once all those pieces are filmed, the whole's `takes` include theirs. It's `in_review` if accepting unreviewed takes would finish it, and otherwise `retake`. While one of them with lines is in the script beside it, it gains nothing from them.
- The whole's other pieces get the takes that have their lines, even if those are reported later. Every piece needs a silent one's.
- If its whole says a piece's lines more than once, its place also becomes clear when the pieces in the script join up into the whole. Once it's clear, the piece only joins up there. Until then it needs every one of the pieces' takes that has any of its lines.
- If a revision or an acceptance would count a line of a joined take twice, a part that's finished without it gives it up. Only if that isn't enough is the request refused.
- Changing a whole ends its pieces' acceptances as far as it's concerned, until they're accepted again or return to the script. A whole that's rewritten as some of its old pieces, or as all of them in another order, is `changed`. One that returns with its pieces' changes is open even if those were reshot. It's then `in_review`, and an editor can accept the pieces' takes again.
- Toward its whole, a piece counts no more length than it had when it was split off, and nor do its own pieces between them. They need the length that the whole had then. Splitting the whole again doesn't raise the share of a piece that brings its own footage. The piece itself stays finished at any length.

### Footage that's found line by line
- An open piece or whole that's unchanged gets, for each of its lines, the best footage that the whole or any of its pieces has of that line. It's finished if all of that is accepted, `in_review` if none of it is turned down, and otherwise `retake`. Those takes are then in its `takes`. If a line has no footage, it gets none of them, and a part that's already finished gets no more.
- That footage counts even if its piece has since been cut or changed, or overlaps another. It doesn't if that piece was last issued before the whole was changed, or is in the script just as it was filmed. Nor does it if a finished part in the script already counts the same line of it.
- A trimmed whole's own take is put together with a reshoot after all, once one of its pieces has been rewritten.
- If a report or a call for a retake brings to light accepted footage that would finish a part, by line or by piece, the part is `in_review` until the next acceptance or the next revision that does more than move parts.

### The plan
- A plan's refusals apply to all of its list, so a day that has a part whose actor is away, or with another unit, can only be planned again without that part.
- A plan adds one to its day's `version`, even if it has no parts or the same ones. Only a plan or a carry changes that.
- A part that has left its day is unplanned if it returns or reopens.
- A split part's pieces take its place, in script order, even past 200 parts. That includes old pieces that replace it with no `split_from`, and pieces of those.
- A whole that replaces its pieces takes the earliest of their places, if all of them that needed filming were on one day. So do the pieces of another split of it. Otherwise they're unplanned.
- Only the pieces that leave the script count for that. If a1 stays, and a2 gives way to a3 and a4, those take a2's place, whichever day a1 is on.
- A piece is from another split if it has never been in the script with one of those that leave. So if one revision cuts a piece and brings back another of the same split, that's a return, and it's unplanned.
- A place is only handed on within one revision, and to the nearest relatives. So a piece that's split gives its place to its own pieces, and to no other part.
- A wrapped day can still be planned again, and `dropped` is in shooting order.
- A mistaken `carry_to` gets 400 even if there's nothing to carry.
- A plan with more than 200 parts or five episodes gets 400 before its version is looked at. An episode that doesn't exist is treated as one that lacks the part. A path with no such date or unit gets 404.
- A day may be planned in the past, or too late for its episode. Its parts don't leave it just because its date has gone by.
- An actor's dates away are kept in order, and one that's repeated counts once. So does an episode that's repeated in `/unplanned`.

### Sizes and quotas
- A revision is at most 2 MiB and 2,000 parts, and other requests 64 KiB. A part has 1 to 8,000 eighths, and at most 200 actors and 500 lines. An episode keeps at most 10,000 parts (8 MB, with a further copy for each way that one is put together from its pieces' takes) and 10,000 takes (16 MB), and a write past that gets 409. So does one that gives its pieces more than 100,000 wholes in all, or 200,000 takes of their wholes, where a piece of a piece has two wholes.
- If bringing an older release's episode up to date would take it past its quota, it's left as it was, and its reviews get 409 until a revision cuts enough of those parts.
