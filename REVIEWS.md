# Reviews

## 2027-01-07, at 48422a4

Three bugs, all in pieces that have takes of their own. None in the plan or in carrying.

**Tried,** on the built server: strangers and wrong roles; odd dates, ids, names and pages of lists; retries with an `Idempotency-Key`; 16 callers carrying, planning, splitting and reading at once; `kill -9` during carries, and a restart; and five very large episodes with several plans at once. Also about 8,000 random stories of splits, rejoins, cuts, recasts, reports and verdicts, some with plans, silent pieces or repeated lines. There was no panic, no 500, and no lost request. The migrations of old data weren't tried.

Each case below starts a new episode. "Issue" means a revision with just the parts named. They all have the same cast and setting, and 2 eighths for each line. Every piece has `"split_from":"q"`.

### Bug 1. A piece whose only take was turned down is called finished, and the rest of its scene can't come back
Part q has the lines "DEFNE: Gitme.", "ALİ: Neden?" and "DEFNE: Gitme.". Its piece q1 has the first two, and q2 has the last.

1. Issue q. Issue q1 and q2, and report both, as takes 1 and 2.
2. Accept take 1, and call for a retake of take 2.
3. Issue q, which is `retake`.
4. Issue q2 alone, unchanged.
5. Issue q1 and q2, unchanged.

**Right:** after step 4, q2 is `retake`, with 2 eighths open. It's the closing line, and the editor turned down the only footage of that (rule 5). Step 5 gets 201, with q1 `finished` and q2 `retake` (rule 4). Both happen if step 3 is left out. README.md's limits on repeated lines are about pieces that overlap, are new, or come back in another place, and these are the original two.

**Seen:** after step 4, q2 is `finished` with takes 1 and 2, and the episode has 0 open, so it looks ready to air. Calling for the retake of take 2 again gets 201, and changes nothing. Step 5 gets 400, "part q1: has a line that more than one piece would count". It still does after q has been issued again.

### Bug 2. An accepted reshoot is lost if the other piece was being rewritten at the time
Part q has four different lines. Piece q1 has lines 1 and 2, and q2 has lines 3 and 4.

1. Issue q. Issue q1 and q2, and report both, as takes 1 and 2.
2. Accept take 1, and call for a retake of take 2.
3. Issue q1 with a line changed, and q2.
4. Report q2, as take 3, and accept that. Now q2 is `finished`.
5. Issue q, unchanged. Or else issue r1 and r2, which have the original lines of q1 and q2.

**Right:** q is `finished`, by takes 1 and 3, and so are r1 and r2. That's what happens if steps 3 and 4 are swapped. NOTES.md says that a whole keeps its pieces' work "even if a piece is changed before it returns", and that its other pieces "get the takes that have their lines, even if those are reported later" (rule 2).

**Seen:** q is `retake`, with takes 1 and 2, and all 8 eighths to film. Take 3 isn't listed. Accepting takes 1 and 3 again gets 201 and changes nothing, so the cast is called back for footage that's already accepted. With the other step 5, r1 is `finished` and r2 is `retake`, with take 2 alone. Repeating the call for a **retake** of take 2 then makes r2 `finished`.

### Bug 3. Splitting a half-filmed scene another way loses the finished half, until the other half is reported
Parts q, q1 and q2 are as in bug 2.

1. Issue q. Issue q1 and q2.
2. Report q2 alone, as take 1, and accept it. The episode has 4 eighths finished.
3. Issue r1 (line 1), r2 (line 2) and r3 (lines 3 and 4, just as q2 had them).
4. Report r1 and r2.

**Right:** after step 3, r3 is `finished`, and the episode still has 4 eighths finished. Splitting never costs finished work (rule 2), and README.md gives no such limit. That's what happens if q1 had been filmed too, even if its take was turned down.

**Seen:** after step 3, r3 is `not_filmed`, with no takes, and all 8 eighths are to film. Accepting take 1 again changes nothing. Step 4, which has no footage of r3 and no verdict, makes r3 `finished` by take 1. By then it may have been shot again.

### For the owner to decide
Each of these is as NOTES.md or README.md says, and each could hurt.

- **A part on a day that's over still counts as `planned`.** Monday's report comes in late, and carries a part to Tuesday, which has already been wrapped. The part has no problem on the call sheet, and isn't in `/unplanned`, so nobody is told that it has no day. Should a past or wrapped day put its parts at risk?
- **A carry can leave a day that can't be planned again as it stands.** If the carried part's actor is away, the report gets 201 with no warning, and just reordering that day gets 409 `actor_away`. If it brings a sixth episode, reordering gets 400. Should the report's reply warn of these?
- **"MARIA" and "Maria" are two actors,** since the second becomes MARİA. With MARIA away, a plan that calls Maria gets 200, and shows no problem. An absence for a name that's in no cast gets no warning. "Saﬁye", pasted with the ligature ﬁ, isn't "Safiye" either, and reopens her finished part.
- **A curly apostrophe reopens a part.** Retyping "Ali'yi gördüm." as "Ali’yi gördüm." makes a finished part `changed`.
- **A silent part stays finished at any length.** One that's filmed at 8 eighths and then lengthened to 80 has 80 finished. Its length is the only sign that action was added.
- **Overlapping pieces can count the same footage.** With the lines X, Y, Z, X filmed and accepted, the pieces "X, Y" and "X" are both finished, even if both mean the first X.
- **A report waits for every plan of its episode that's ahead of it.** With five episodes near their quotas, it waited 5 s behind one plan, and 23 s behind four. All of them succeeded.
