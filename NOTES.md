# Notes

## Open questions
- **What makes a part the same part in the next revision?** SPEC.md doesn't say, and text alone can't, since two silent shots of one street look alike. So writers give each part an id, and keep it wherever the part goes in its episode. A part that moves to another episode is new there.
- **What if a cast is changed, and then changed back?** "Changing its cast always" reopens a part, so it's open. The first take fits again, so an editor can accept it again without a reshoot. The same goes for setting and dialogue.
- **What if a split is moved to another line?** If the whole returns first, even to be cut again, or the pieces get new ids, that's a new split, and it keeps the whole's work (rule 2). Otherwise the same pieces have other dialogue, so they reopen (rule 3), and an editor can accept the whole's take again.
- **What if pieces claim more footage than their whole had?** The revision is refused, rather than guessing which piece the footage is for. Lines identify a piece that has any, so its length is free. A silent piece has only its length, which is checked when it's split off.
- **Which footage is a silent piece?** Nothing says where in its whole it comes. So once the scene is split another way, rule 5 wins over rules 2 and 4: a retake may reopen more than was at fault, and an editor can accept the rest again.
- **Should a piece say where in its whole it comes?** It doesn't, so footage can still be counted twice where lines can't tell. Two overlapping pieces can both count a line that the take says twice. A position would settle these, but changes the API.
- **Should a silent piece be refused when its whole has no takes, or over rounding?** It is, since a report may still come from the old pages, and the allowance is one eighth however many pieces there are. A new part with no `split_from` is always allowed.
- **Does recasting a whole end its cut pieces' acceptances?** No (rule 4). So if it's changed back, it's open, but its old pieces return finished and then count for it.
- **Whose cast is it, the scene's or the part's?** The part's. Otherwise merging two scenes would change the cast of both, and lose their work.
- **Is there more than one production?** One server holds one serial, and all of its crew can read all of its episodes.

## Rules that must always hold
1. An episode's current length always equals its finished eighths plus its open eighths.
2. Renumbering, moving, splitting or merging scenes never costs us finished work.
3. Changing a part's cast, setting or dialogue always reopens it.
4. Footage of a cut scene counts again if the scene returns unchanged.
5. Nothing is called finished unless an editor accepted footage of it as it's now written.
6. Every open part is listed under its location and under each of its actors, and no other part is.
7. Nobody's revision, report or review is lost because someone else sent theirs at the same time.

## Other rules
- A part that's filmed is still open until an editor accepts it.
- A part is finished while any take that fits it is accepted, so to reopen it, call for a retake of each accepted one. The latest verdict on a take counts.
- Footage from old pages is recorded, but accepting it gets 409 `outdated_take` if the part has changed. A cut part's takes can still be reported and reviewed.
- A part whose length alone changes stays finished, at its new length.
- Names are put in capitals by Turkish rules, so "ipek" is İPEK, and "Maria" is MARİA. Spacing, how an accent was typed and the order of a cast aren't changes. Case and punctuation in dialogue are.
- U+00AD, U+200B, U+200E, U+200F, U+2060 and U+FEFF are dropped from names, locations and dialogue before they're tidied, and one with nothing else is refused as blank. Where one like that was already saved, the actor or line is left out, and the location is `?`.
- A revision that isn't based on the latest gets 409 `stale_revision`.
- A revision or a report with a mistake in it is refused whole. Either may have no scenes.
- A `split_from` has to be given when the piece first appears, and name a part that an earlier revision had and this one doesn't.
- A line of a take finishes only one part of the script. A revision that would count it for two gets 400, so give one of them a new id and no `split_from`. An acceptance that would gets 409 `footage_used_twice`, so name the piece that it's for. Likewise, when an accepted piece is split, or a split piece is accepted, its pieces can't count a line more often than it has it.
- When a silent piece is split off, its whole's unchanged pieces can come to at most an eighth more than the whole, or the revision gets 400. After that, their lengths can change like any part's.
- Lengths are checked in the same way when a cut part returns, or comes back in new pieces, and that puts a silent piece beside its whole or beside a piece that it has never been in the script with. The whole is the smallest that they're both in. It counts too if it's there, with or without `split_from`. Changing it doesn't let its earlier pieces off.
- A retake of one piece spares the pieces that are in the script beside it. Of the take's other pieces, such as those of an earlier split, it reaches any that shares a line with it, and all of them if either is silent, or if its lines have been rewritten and aren't a run of the take's. Accepting one piece reaches only the pieces that were split from it and have a run of its lines.
- If a split is undone, the whole has its own takes back, less any that a piece needs a retake of. A take that's accepted for every piece in the script counts for the whole and its other splits, if those pieces join up into its lines. If it repeats a line, they're joined in script order or else longest first, and no other order is tried. If it has ever had a silent piece, even one that has since been rewritten, they also need all of its length, and no silent piece may have been turned down.
- A whole is finished when unchanged pieces join up into it in the same way, cut or not, and each has an accepted take, its own or the whole's. If it repeats a line or has had a silent piece, they have to have been in the script together. A verdict counts for it at once, and it keeps that work even if a piece is changed later.
- Once all those pieces are filmed, the whole's `takes` include theirs. It's `in_review` if accepting unreviewed takes would finish it, and otherwise `retake`. While one of them with lines is in the script beside it, it gains nothing from them.
- The whole's other pieces get the takes that have their lines, even if those are reported later. A silent piece needs all of them, and every piece needs a silent one's. A verdict's `piece` still has to come from the part that was filmed.
- If a revision would count a line of one of those takes twice, a part that's finished without it gives it up. Only if that isn't enough is the revision refused.
- Changing a whole ends its pieces' acceptances as far as it's concerned, until they're accepted again or return to the script. A whole that's rewritten as some of its old pieces, or as all of them in another order, is `changed`.
- Toward its whole, a piece counts no more length than it had when it was split off, and nor do its own pieces between them. They need the length that the whole had then. Splitting the whole again doesn't raise the share of a piece that brings its own footage. The piece itself stays finished at any length.
- Nothing closes on the air date, and nothing is deleted. A take that was reported by mistake is set aside by calling for a retake.
- A revision is at most 2 MiB and 2,000 parts, and other requests 64 KiB. A part has 1 to 8,000 eighths, and at most 200 actors and 500 lines. An episode keeps at most 10,000 parts (8 MB, with a further copy for each way that one is put together from its pieces' takes) and 10,000 takes (16 MB), and a write past that gets 409. So does one that gives its pieces more than 100,000 wholes in all, or 200,000 takes of their wholes, where a piece of a piece has two wholes.
