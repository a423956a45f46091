# Reviews

Bugs 1 to 3 and 5 to 8 have since been fixed. README.md says what an episode that an older release saved can still show, which includes bug 4.

## 2027-01-07, at 48422a4

Three bugs, all in pieces that have takes of their own. None in the plan or in carrying.

**Tried,** on the built server: strangers and wrong roles; odd dates, ids, names and pages of lists; retries with an `Idempotency-Key`; 16 callers carrying, planning, splitting and reading at once; `kill -9` during carries, and a restart; and five very large episodes with several plans at once. Also about 8,000 random stories of splits, rejoins, cuts, recasts, reports and verdicts, some with plans, silent pieces or repeated lines. There was no panic, no 500, and no lost request. The migrations of old data weren't tried.

Each case below starts a new episode. "Issue" means a revision with just the parts named. They all have the same cast and setting, and 2 eighths for each line. Every piece has `"split_from":"q"`.

### Bug 1. A piece whose only take was turned down is called finished, and the rest of its scene can't come back
Part q has the lines "DEFNE: Gitme.", "ALİ: Neden?" and "DEFNE: Gitme.". Its piece q1 has the first two, and q2 has the last.

1. Issue q. Issue q1 and q2, and report both, as takes 1 and 2.
2. Accept take 1, and call for a retake of take 2.
3. Issue q, which is `retake`.
4. Issue q2 alone, unchanged.
5. Issue q1 and q2, unchanged.

**Right:** after step 4, q2 is `retake`, with 2 eighths open. It's the closing line, and the editor turned down the only footage of that (rule 5). Step 5 gets 201, with q1 `finished` and q2 `retake` (rule 4). Both happen if step 3 is left out. README.md's limits on repeated lines are about pieces that overlap, are new, or come back in another place, and these are the original two.

**Seen:** after step 4, q2 is `finished` with takes 1 and 2, and the episode has 0 open, so it looks ready to air. Calling for the retake of take 2 again gets 201, and changes nothing. Step 5 gets 400, "part q1: has a line that more than one piece would count". It still does after q has been issued again.

### Bug 2. An accepted reshoot is lost if the other piece was being rewritten at the time
Part q has four different lines. Piece q1 has lines 1 and 2, and q2 has lines 3 and 4.

1. Issue q. Issue q1 and q2, and report both, as takes 1 and 2.
2. Accept take 1, and call for a retake of take 2.
3. Issue q1 with a line changed, and q2.
4. Report q2, as take 3, and accept that. Now q2 is `finished`.
5. Issue q, unchanged. Or else issue r1 and r2, which have the original lines of q1 and q2.

**Right:** q is `finished`, by takes 1 and 3, and so are r1 and r2. That's what happens if steps 3 and 4 are swapped. NOTES.md says that a whole keeps its pieces' work "even if a piece is changed before it returns", and that its other pieces "get the takes that have their lines, even if those are reported later" (rule 2).

**Seen:** q is `retake`, with takes 1 and 2, and all 8 eighths to film. Take 3 isn't listed. Accepting takes 1 and 3 again gets 201 and changes nothing, so the cast is called back for footage that's already accepted. With the other step 5, r1 is `finished` and r2 is `retake`, with take 2 alone. Repeating the call for a **retake** of take 2 then makes r2 `finished`.

### Bug 3. Splitting a half-filmed scene another way loses the finished half, until the other half is reported
Parts q, q1 and q2 are as in bug 2.

1. Issue q. Issue q1 and q2.
2. Report q2 alone, as take 1, and accept it. The episode has 4 eighths finished.
3. Issue r1 (line 1), r2 (line 2) and r3 (lines 3 and 4, just as q2 had them).
4. Report r1 and r2.

**Right:** after step 3, r3 is `finished`, and the episode still has 4 eighths finished. Splitting never costs finished work (rule 2), and README.md gives no such limit. That's what happens if q1 had been filmed too, even if its take was turned down.

**Seen:** after step 3, r3 is `not_filmed`, with no takes, and all 8 eighths are to film. Accepting take 1 again changes nothing. Step 4, which has no footage of r3 and no verdict, makes r3 `finished` by take 1. By then it may have been shot again.

### For the owner to decide
Each of these is as NOTES.md or README.md says, and each could hurt.

- **A part on a day that's over still counts as `planned`.** Monday's report comes in late, and carries a part to Tuesday, which has already been wrapped. The part has no problem on the call sheet, and isn't in `/unplanned`, so nobody is told that it has no day. Should a past or wrapped day put its parts at risk?
- **A carry can leave a day that can't be planned again as it stands.** If the carried part's actor is away, the report gets 201 with no warning, and just reordering that day gets 409 `actor_away`. If it brings a sixth episode, reordering gets 400. Should the report's reply warn of these?
- **"MARIA" and "Maria" are two actors,** since the second becomes MARİA. With MARIA away, a plan that calls Maria gets 200, and shows no problem. An absence for a name that's in no cast gets no warning. "Saﬁye", pasted with the ligature ﬁ, isn't "Safiye" either, and reopens her finished part.
- **A curly apostrophe reopens a part.** Retyping "Ali'yi gördüm." as "Ali’yi gördüm." makes a finished part `changed`.
- **A silent part stays finished at any length.** One that's filmed at 8 eighths and then lengthened to 80 has 80 finished. Its length is the only sign that action was added.
- **Overlapping pieces can count the same footage.** With the lines X, Y, Z, X filmed and accepted, the pieces "X, Y" and "X" are both finished, even if both mean the first X.
- **A report waits for every plan of its episode that's ahead of it.** With five episodes near their quotas, it waited 5 s behind one plan, and 23 s behind four. All of them succeeded.

## 2027-01-07, second review, at 28e4f9d

Five more bugs. Three come from upgrading saved episodes, and two from a retake of one piece of a take. Bugs 1 to 3 are still open, since the code hasn't changed.

**Tried,** on the built server:
- Upgrades. The releases at c09a5cb, b196a06 and a79a64b were built, given about 4,700 random stories, and replaced by this one. Each episode was compared with the same story told afresh, and then both went on. Every episode opened, and no finished part was reopened by an upgrade. Saved invisible characters came through too.
- About 12,000 random stories with pieces of pieces, verdicts on pieces and old pages, against a model that follows each line of each take.
- Two copies on one database, with 12 callers planning, carrying, reviewing, and changing absences and air dates. A replaced token stopped working on both.
- Control characters and rare capitals, a revision read and sent back, `PATCH`, paging past long names, and retries with large replies.
- An episode of 80 scenes through 300 rounds of splitting, filming and reviewing. No request took over 0.3 s.

There was no panic, no 500, and no lost request. Upgrading an episode that's at its quotas wasn't tried.

The cases are written as in the last review. Unless one says otherwise, q has four different lines, q1 has lines 1 and 2, and q2 has lines 3 and 4. "Upgrade" means stopping the old build, and starting this one on its database.

### Bug 4. Upgrading undoes an editor's retake
Pieces q3 and q4 have the same lines as q1 and q2. On the first release, c09a5cb:

1. Issue q, report it, and accept take 1.
2. Issue q1 and q2. Issue q3 and q4.
3. Call for a retake of take 1, for the piece q4. Now q4 is `retake`.
4. Upgrade.

**Right:** q4 is still `retake`, with 4 eighths open. The latest verdict on its only footage turns it down (rule 5), and that's what this build gives for steps 1 to 3.

**Seen:** as soon as the server starts, q4 is `finished` by take 1, and the episode has 0 open. The take's reviews still end with the retake. Calling for it again reopens q4, but nothing tells the editor to.

### Bug 5. After an upgrade, a turned-down closing line is finished by the same words earlier in the scene
Parts q, q1 and q2 are as in bug 1, so q says "DEFNE: Gitme." twice. On b196a06, the last release before rejoining:

1. Issue q. Issue q1 and q2, and report both, as takes 1 and 2.
2. Accept take 1, and call for a retake of take 2.
3. Issue q2 alone, which is `retake`.
4. Upgrade.

**Right:** q2 is still `retake`, with 2 eighths open (rule 5), and issuing q1 and q2 gets 201. That's what this build gives for steps 1 to 3. Unlike in bug 1, the scene is never rejoined.

**Seen:** q2 is `finished` with takes 1 and 2, and the episode has 0 open. Calling for the retake again changes nothing, and issuing q1 and q2 gets 400. The same happens if step 3 comes after the upgrade, and then q2 also leaves the day that was planned for its retake.

### Bug 6. Merging two finished pieces loses their work, if a third needs a retake
Piece r1 has line 1, r2 has line 2, and r3 has lines 3 and 4. Piece m has lines 1 and 2.

1. Issue q, report it, and accept take 1.
2. Issue r1, r2 and r3.
3. Call for a retake of take 1, for the piece r3. The episode has 4 eighths finished, in r1 and r2.
4. Issue m and r3.

**Right:** m is `finished`, and there are still 4 eighths finished. Splitting or merging never costs finished work (rule 2), and NOTES.md says that a retake reaches only the pieces that share a line with it. That's what happens if steps 3 and 4 are swapped.

**Seen:** m is `retake`, and all 8 eighths are to film. Accepting take 1 for r1 and r2 changes nothing. Accepting it for m finishes m, and so does just reporting r3, with no verdict. Splitting goes wrong in the same way: with q1 `finished` and q2 turned down, issuing r1, r2 and r3 makes all three `retake`. Unlike in bug 3, the scene was filmed and accepted whole, and no piece has a take of its own.

### Bug 7. A retake that was withdrawn still reopens the scene when it returns
1. Issue q, report it, and accept take 1.
2. Issue q1 alone. Or else issue q1, and q2 with a line changed.
3. Call for a retake of take 1 for the piece q1, and then accept take 1 for q1 after all. Now q1 is `finished`.
4. Issue q, unchanged.

**Right:** q is `finished` (rule 4), as it is without step 3. NOTES.md says that the whole has its takes back, "less any that a piece needs a retake of", and that the latest verdict counts. No piece needs one.

**Seen:** q is `retake`, with all 8 eighths to film. Accepting take 1 for q1 again changes nothing. Accepting it with no `piece` finishes q.

### Bug 8. An upgraded whole doesn't get its pieces' work, if one was rewritten afterwards
On b196a06:

1. Issue q. Issue q1 and q2, report both, and accept takes 1 and 2.
2. Issue q1 with a line changed, and q2.
3. Issue q, unchanged.
4. Upgrade. This can also come before step 3.

**Right:** q is `finished`, by takes 1 and 2, as this build has it for steps 1 to 3. NOTES.md says that a whole keeps that work "even if a piece is changed before it returns", and that a saved episode "gains that work when the server starts".

**Seen:** q is `not_filmed`, with no takes and 8 eighths to film. Accepting take 1 again gets 409 `outdated_take`.

### More for the owner to decide
- **Moving a split after a rewrite loses both pieces' footage.** Split an unfilmed q into q1 and a rewritten q2, and film and accept both. Then issue r1 (line 1) and r2 (the rest, as rewritten), split from q. Both are `not_filmed`, and accepting the takes again changes nothing. Should they be `in_review`, as a whole that returns with its pieces' changes is?
- **A trimmed scene's reshoot doesn't count when the rest comes back.** A finished q is trimmed to q1, which is turned down, reshot and accepted. When q returns it's `retake`, with all 8 eighths to film, though every line has accepted footage. The trimmed lines were never a piece, so nothing joins up.
- **Other invisible characters still make a second actor.** "İpek" pasted between U+202A and U+202C reopens her finished part, and `by_actor` lists her twice. NOTES.md drops only six such characters.
- **A report can be dated in the future.** One with `shot_on` mistyped as 2072-03-01, and a `unit`, gets 201 and an empty `dropped`. The real day isn't wrapped, so its unshot parts stay on it.
