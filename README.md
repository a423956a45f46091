# Scenes Still Owed

Scenes Still Owed is an HTTP service for the crew of a television serial whose script changes while it's being shot. It matches each day's shooting reports to the latest script, and shows what an episode still needs before it airs, by location and by actor. It also keeps the plan of shooting days. Its data is in Postgres.

## Try it
You need Stet, Postgres 14 or later, and curl 7.82 or later. Start the server from this folder. It makes a development database for itself.

```sh
export ADMIN_TOKEN=only-for-trying-it-out
stet run
```

Once it's listening, run this in another shell. It hires a crew, writes a scene, films it and reviews the footage. It expects an empty database.

```sh
ADMIN_TOKEN=only-for-trying-it-out
api() { curl -s "127.0.0.1:8080$2" -H "Authorization: Bearer $1" ${3:+--json "$3"} ${4:+-X "$4"}; echo; }
hire() {
  id=$(api $ADMIN_TOKEN /accounts '{"name":"'$1'","role":"'$2'"}' | tr -dc 0-9)
  api $ADMIN_TOKEN /accounts/$id/token '{}' | cut -d'"' -f4
}
writer=$(hire Ece writer) director=$(hire Mert assistant_director) editor=$(hire Nil editor)

api $ADMIN_TOKEN /episodes '{"number":12,"title":"Lodos","airs_on":"2027-03-05"}'
api $writer /episodes/12/revisions '{"based_on":0,"scenes":[{
  "number":"1","setting":{"location":"Yalı","space":"interior","light":"night"},"parts":[
    {"id":"arrival","eighths":3,"cast":["Can"],"dialogue":[]},
    {"id":"quarrel","eighths":9,"cast":["İpek","Can"],"dialogue":["DEFNE: Gitme.","ALİ: Neden?"]}]}]}'
api $director /episodes/12/reports '{"shot_on":"2027-03-01","revision":1,"scenes":[{"number":"1"}]}'
api $editor /episodes/12/takes/1/reviews '{"verdict":"accept"}'
api $editor /episodes/12/takes/2/reviews '{"verdict":"retake","note":"Boom in shot"}'
api $director /episodes/12/remaining
```

The last reply says that 3 of the episode's 12 eighths of a page are finished, and that the quarrel's 9 are still owed at YALI. Now plan its retake for Tuesday, and then report that it was rained off.

```sh
api $director /days/2027-03-02/1 '{"based_on":0,"parts":[{"episode":12,"part":"quarrel"}]}' PUT
api $director /episodes/12/reports '{"shot_on":"2027-03-02","unit":1,"revision":1,"scenes":[],
  "carry_to":{"date":"2027-03-03","unit":1}}'
```

The first reply is Tuesday's call sheet. The second has `"carried":["quarrel"]`, since the quarrel has moved to Wednesday.

For real use, `stet release` builds the server into out/. It reads `DATABASE_URL` and `ADMIN_TOKEN`, which should be a secret of at least 16 bytes, and optionally `HOST`, `PORT` and `HOSTS` (the names that it answers to).

## Everyday use
### Writing, filming and reviewing
A writer issues a **revision**, which is all of an episode's script. Each scene in it has a setting and one or more **parts**. A part has an id, a cast, lines of dialogue, and a length in eighths of a page. Work follows a part's id, so scenes can be renumbered, moved, split, merged, cut and brought back around it. Changing a part's cast, setting or dialogue reopens it.

An assistant director files a **report**, which makes a **take** of each part that was filmed. An editor then accepts the take or calls for a retake. A part is `finished` once its footage is accepted. Until then it's **open**, and its status says why:

| Status | What it means |
|-|-|
| `not_filmed` | It hasn't been filmed. |
| `in_review` | It has been filmed, and only waits for an editor. |
| `retake` | An editor turned down footage that it needs. |
| `changed` | All of its footage is from pages that have since changed. |

### Splitting a part
To split or merge scenes, just move their parts. To split a scene in the middle of a part, replace that part with smaller ones that have new ids and name it, as in `"split_from":"quarrel"`. The smaller parts are its **pieces**, and it's their **whole**. A part or a piece with no dialogue is **silent**.

- A piece keeps its whole's work if it has the same cast and setting, and an unbroken run of its lines. Two pieces can't count the same line of a take, and a silent piece has to fit in its whole's length.
- A verdict on the whole's take reaches all of its pieces, unless it names one `piece`. Accepting the take for a piece after all withdraws that piece's retake.
- To rejoin the pieces, bring the whole back in their place. It's finished if its unchanged pieces join up into it and each has an accepted take, its own or the whole's. Later verdicts on those takes still count for it, and for its pieces if it's split again.
- To split the whole another way, or to merge some of its pieces, give the new pieces new ids and the same `split_from`. Footage follows the lines, so a piece or a whole is finished when each of its lines has accepted footage, even if other pieces are unfilmed, turned down or rewritten.

There are exceptions, mostly for silent pieces and repeated lines, under [Limits of splitting](#limits-of-splitting).

### Planning days
An assistant director plans a **day**, which is a date and a shooting unit, by sending its list of parts. That replaces the day's last list. A part keeps its place until it's cut or needs no filming, and hands the place on when it's split or rejoined.

If any of these applies, the plan is refused for the first of them and nothing is saved: 409 `stale_plan`, 400 for a part that's listed twice or isn't in its script, and then 409 `nothing_to_film`, `booked_twice`, `actor_away` or `actor_clash`. No other request is refused for the plan's sake. Instead, a planned part is **at risk** while its call sheet shows `actor_away`, `actor_clash` or `too_late` (on or after its air date).

A report that gives a `unit` **wraps** that unit's day on `shot_on`. What's left of the episode on that day becomes unplanned, and the reply lists it as `dropped`. Other episodes' parts wait for their own reports.

If the report also gives `carry_to`, those parts are **carried** to the end of that day, in their shooting order, and the reply lists them as `carried`. It has to be another day, dated on or after `shot_on`, and the report has to have a `unit`, or it gets 400. The new day's `version` goes up by one, unless there was nothing to carry.

A plan's refusals and limits don't apply to a carry, so **look at the new day's call sheet.** A part whose actor is away or with another unit is carried, and is at risk there. The day may also pass 200 parts or five episodes, though its next plan can't.

### Things to watch for
- **A day that's over still counts as planned.** If a late report carries a part to a day that has already been wrapped, the part shows no problem and isn't in `/unplanned`. Carry it on, or plan it again.
- **A report's date isn't checked against today's.** If `shot_on` is mistyped as 2072-03-01, the report is filed with an empty `dropped`, and the real day's parts stay where they were.
- **Names are put in capitals by Turkish rules.** So "ipek" is İPEK, but "Maria" is MARİA, and "MARIA" is another actor. An absence may name someone who's in no cast, so one for "MARIA" gets no warning and puts none of Maria's parts at risk.
- **Case and punctuation in dialogue are changes.** Retyping a straight apostrophe as a curly one makes a finished part `changed`. With the first spelling back it's `in_review`, and an editor can accept the same take again. Spacing, how an accent was typed, and the order of a cast aren't changes.
- **Only six invisible characters are dropped** from names, locations and dialogue: U+00AD, U+200B, U+200E, U+200F, U+2060 and U+FEFF. Any other, such as U+202A, counts as a change, and in a name it makes a second actor.

## API
Each call takes a bearer token, except `GET /healthz`. `ADMIN_TOKEN` is a producer's. Send an `Idempotency-Key` header to make a write safe to retry. Lists marked * are paged, so pass a reply's `next` as `?after=`.

| Call | Who | Body, or what it shows |
|-|-|-|
| `POST /accounts`, `GET /accounts`* | producer | `name`, and a `role`: `producer`, `writer`, `assistant_director` or `editor` |
| `POST /accounts/:id/token` | producer | A new token. The last one stops working, so this also locks out someone who has left. `ADMIN_TOKEN` only ends when that setting is changed |
| `POST /episodes`, `PATCH /episodes/:n` | producer | `number` (which can't be changed), `title`, `airs_on` |
| `POST /episodes/:n/revisions` | writer | `based_on` (the latest revision, or 0), `scenes`, and optionally a `note`. A setting's `space` is `interior`, `exterior` or `both`, and its `light` is `dawn`, `day`, `dusk` or `night` |
| `POST /episodes/:n/reports` | assistant director | `shot_on`, the `revision` that was on set, `scenes` by their numbers in it, and optionally a `note`, a `unit` and `carry_to`. Give a scene `"parts":["quarrel"]` if only some were filmed |
| `POST /episodes/:n/takes/:id/reviews` | editor | A `verdict` of `accept` or `retake`, and optionally a `note` and a `piece` |
| `GET /episodes`*, `/episodes/:n` | all | By air date, with each one's `length`, `finished` and `open` eighths |
| `GET /episodes/:n/remaining` | all | The open parts, `by_location` and `by_actor`. `to_film` is the `open` eighths less those in review, and `plan` divides that into `planned`, `at_risk` and `unplanned`. Each part has its `day`, or null |
| `GET /episodes/:n/parts` | all | The script's parts, each with its status and the takes that fit it |
| `GET /episodes/:n/revisions`\*, `…/revisions/:number`, `…/reports`\*, `…/takes`\* (`?report=`), `…/takes/:id/reviews`\* | all | The history |
| `PUT /days/:date/:unit` | assistant director | `based_on` (the day's `version`, or 0), and up to 200 `parts` from up to five episodes, in shooting order. Units are 1 to 9. It gets the call sheet |
| `GET /days/:date/:unit` | all | The call sheet: `version`, `eighths`, `by_actor`, and `parts` with their `episode` and `problems` |
| `GET /days`* | all | The days that have parts, with their `eighths` and those `at_risk` |
| `PUT /absences` | producer | An `actor`, and up to 400 `dates` that replace their dates away |
| `GET /absences`* | all | The actors who have any |
| `GET /unplanned?episodes=12,13` | all | The parts of one to five episodes that need filming and have no day, in `groups` by location and light |

## What's proved, and what's only tested
In short, it's proved that an episode's eighths add up, that moving a part keeps its work and changing it reopens it, that a cut part's footage counts when it returns, and that only accepted footage finishes anything. The database, the routes, most of the plan, and most of what happens when pieces are filmed apart are only tested. The numbers below are those of the rules in NOTES.md.

The proofs hold for every script and every take, with three gaps:
- They're about one episode, or one date's calls, in memory, once a request has been read and its spelling tidied. It can still be refused for its form, its size, a quota or a stale `based_on`.
- They match lines by their words. If a whole says a line twice, they don't show that a piece has footage of the right one.
- They say less about **joined takes,** where the takes of several pieces finish their whole or its other pieces. That includes any footage that's found line by line or after a withdrawn retake, even from one take.

### Proved
- (1) An episode's length is its finished eighths plus its open ones, and none are open only if every part is finished.
- (2, 4) A finished part stays finished if its cast, setting and dialogue are kept, wherever it's moved and however long it's cut. An open one stays open, and a cut one that returns changed is open, unless it's a piece or has been split.
- (2) When pieces replace a finished part, each unchanged piece is finished, even if its id has been used for that before, or the part was finished by joined takes.
- (2) When an unchanged whole replaces its pieces, it's finished if they have just its lines between them, and the same take of the whole is accepted for each. That's only tested if it has had a silent piece, or repeats a line and has its pieces out of order.
- (3) A part whose cast, setting or dialogue changes from one revision to the next is open, however it was finished.
- (5) A finished part has an accepted take with its cast, setting and lines, or joined takes with its cast and setting that have each of its lines between them.
- (5) No take counts unless an editor accepted it, for its part or for some piece. One that's turned down with no `piece` named finishes nothing until it's accepted again.
- (5) These three are proved where a single take finishes a part, and only tested for joined takes:
  - A revision never makes more of a take's lines accepted.
  - A verdict changes only its own take, for just the parts that this page and NOTES.md say it reaches.
  - A take that's turned down for one piece finishes none of that piece's lines until it's accepted again, or none at all if they're no longer a run of the take's. That doesn't cover a line that another part in the script also has.
- (6) Every open part, and no other, is listed in script order under its location and each of its actors. Each entry adds up its parts' eighths, and the locations add up to the episode's open eighths.
- (8) Each eighth to film is counted once, under the right one of planned, at risk and unplanned. Finding which parts need filming, have a day and are at risk is only tested.
- (9) Given a date's calls and who's away, a part has each of the three problems just when it should, and a clash shows for both units. Loading those, and filling in the call sheet, is only tested.
- (11) The places made for carried parts are on the new day, in order, and after its others. Loading those, and giving the new ones to the dropped parts, is only tested.
- (12) A revision that only renumbers or moves parts finishes none of them, even a piece or a rejoined whole.
- When the plan follows a change, a part that's cut or needs no filming has no place, and any other that stays in the script keeps what it had. That it follows every change is only tested.
- A revision's scenes become parts with nothing added, lost or reordered. That step refuses only a repeated number or id, a piece beside the whole that it names, or more than 2,000 parts.
- A report is only matched to parts that it names, as its pages have them. That a correct one is accepted, with no part left out, is only tested.
- A revision is accepted if each `split_from` names the part's own whole, no line is in two parts that come from one whole, and any silent piece fits. It fits if its whole isn't in the script, and that whole's pieces come to at most an eighth more than it. Splitting a whole that repeats a line is only tested.
- A call for a retake is always accepted, for the part that was filmed or any piece of it. So is an acceptance, unless it fits no part or would count a line twice. For joined takes, telling when that's so is only tested.

### Checked on every call
- (1, 8) The database refuses a length that isn't finished plus open, and a part that's on two days.
- (5) The parts that a take finishes by itself have no line more often than the take does, and a silent piece fits in its whole when it's split off. It's proved that no revision or verdict gets past these checks, which count lines by their words.
- (12) An open part is held in review if a report or a call for a retake would finish it. It's proved that neither gets past this check.

### Only tested
Generated stories are compared, after each request, with plain models of the work (src/diary.tests) and of the plan (src/chart.tests), both in memory and through the server. A third (src/continuity.tests) knows where each piece really comes, but has no silent or overlapping pieces. Those and the other tests cover:
- Saving and loading, the routes, and the reason that a part is open, which `to_film` depends on.
- (2) That a part keeps its work if it's cut and returns in pieces, that pieces with their own takes finish their whole, and that later verdicts and reports count for it and its other pieces.
- (2, 5) That a part is only finished by footage of its own place, that splitting and merging cost no finished lines, and that a withdrawn retake doesn't count.
- (5) That joined takes and the pieces of an accepted piece count no line twice, and that overlapping pieces only make up a whole if each of its lines is plainly in one.
- (5) That a silent piece is never left out, even once it's rewritten, that it has to fit when it returns, and that lengthening a piece finishes no more of its whole.
- (7, 8, 11) Simultaneous changes, plans and carries, in simulated orders and on the built server.
- (10, 11) That the plan changes no work and blocks no change, which plans are refused, the places that pieces and wholes take, wrapping and carrying, and the lists of days and unplanned parts.
- Spelling, roles, retries, migrations, and the largest episodes and days (test/, and slow/, which is run by hand).

## Limits of splitting
### Lines that are said twice
Writers don't say where in its whole a piece comes. Its place is **clear** if its lines come just once in the whole, or once the script's order has left it only one. It keeps that place from then on, so use a new id for the same words elsewhere.

- **Overlapping pieces can both count a line that's said twice,** even if they both mean the same one of the two.
- **Pieces that repeat a line aren't always joined.** Either each one's place has to be clear, or they have to have been in the script together, and join up in script order or else longest first.
- **A piece whose place isn't clear stays open,** unless it has an accepted take of its own or of its whole, or the whole's pieces join up and have accepted footage of every place that it could be. Its footage doesn't count for another split either.
- **Such a piece is still given a guessed place.** If that gives two pieces the same stretch of a take, the revision gets 400 or the acceptance 409. Issuing all of the pieces together, in order, makes their places clear. Rejoining the whole and giving the pieces new ids usually avoids the 400.
- **A piece that repeats a line loses its place when it's rewritten.** What was accepted for it then only counts if its whole had already joined up.

### Silent pieces
- **A silent piece could be any of its whole's footage.** It only joins up with pieces that it has been in the script with, and they need all of the length that the whole had when it was split. Once the whole is split another way, a retake may reopen more than was at fault, and an editor can accept the rest again.
- **A silent piece that has left the script holds back the others.** Until it has an accepted take of its own or of its whole, no part gets footage line by line from that whole, and none ever does if the piece was rewritten or the whole has changed since. A silent piece never gets footage in that way, and nor does its whole until their pieces have joined up once.
- **Each new silent piece needs every take of its rejoined whole,** which counts toward the episode's quota. So splitting it again gets 409 at a little over 300 pieces in each split. The same goes for pieces that all say the same line, if their places aren't clear. With over a thousand, the request may run out of memory and get 500. Nothing is saved in either case.

### Rewritten and trimmed lines
- **Footage only follows lines that are a run of the whole, as it was last written.** A piece that mixes them with rewritten lines gets none. Once the whole is changed, its earlier pieces' footage doesn't follow until they're issued again.
- **A trimmed whole isn't finished by a reshoot of what was left.** If it returns with lines that were never in a piece, it's `retake`. Issuing those lines as a piece first avoids that.

## Episodes that an older release saved
They're brought up to date when the server starts, so stop any older copies first. They keep their finished work, and gain what's now found line by line. A piece that had been finished by the same words from a piece beside it is reopened. These wrong answers can remain:

| What it shows | When | What an editor can do |
|-|-|-|
| `finished`, though its take was turned down | The earliest releases didn't carry a piece's retake to the same lines in another split, and those now count for it | Call for each such retake again, naming the `piece`. The take's reviews list them |
| `finished` by the same words elsewhere in its whole | A new piece was issued without the rest of a whole that repeats its lines, or such pieces were issued in another order. Its pieces and its whole may have the same footage | Call for a retake of the take that it shouldn't have, and then accept that take for the `piece` that was filmed. From then on, always name the `piece` when accepting it |
| `retake`, though the retake was withdrawn, or was of other lines | A take had a retake of one piece, and no piece still has the accepted lines, as when the whole was trimmed. Older reviews don't say which lines a piece had | Accept the take again, for the open `piece`, or with none if all of it is good |

## Very large episodes and days
NOTES.md gives an episode's quotas. A request on one that's at its quotas can need 750 MB of memory.

A plan or a call sheet loads each of its episodes, which takes about 5 s for five at their quotas. Changes to those episodes wait for a plan while it does, and so does a report that carries to its date. A call sheet has 30 s, so it would fail if some 30 such episodes were carried to one day. Splits and carries can also grow a date past what a request can read, at about 10 million actors' calls, or 70,000 parts with 140 actors each. Reading that date then gets 507.
