# Scenes Still Owed

An HTTP service, on Postgres, that matches a serial's daily shooting reports to its changing script, and shows what each episode still needs before it airs.

Writers issue **revisions**. A revision is the episode's whole script: scenes, each with a setting and one or more **parts**. A part has an id, a cast, dialogue and a length in eighths of a page. Assistant directors file **reports**, which make a **take** of each part filmed, and editors accept takes or call for retakes. Work follows a part's id, so scenes can be renumbered, moved, split, merged, cut and brought back around it.

Assistant directors also plan **days**, each a date and a unit. The plan follows the script and the work, and shows what has no day and which days won't work.

## Running it
Postgres 14 or later has to be installed.

    export ADMIN_TOKEN=$(openssl rand -hex 16)
    stet run    # http://127.0.0.1:8080, on a development database

`stet release` builds it into out/. A release reads `DATABASE_URL`, `ADMIN_TOKEN`, and optionally `HOST`, `PORT` and `HOSTS` (the names that it answers to). A request on an episode at its quotas can need 750 MB. In a shell with the same `ADMIN_TOKEN`:

```sh
api() { curl -s "127.0.0.1:8080$2" -H "Authorization: Bearer $1" ${3:+--json "$3"}; echo; }
hire() {
  id=$(api $ADMIN_TOKEN /accounts '{"name":"'$1'","role":"'$2'"}' | tr -dc 0-9)
  api $ADMIN_TOKEN /accounts/$id/token '{}' | cut -d'"' -f4
}
writer=$(hire Ece writer) director=$(hire Mert assistant_director) editor=$(hire Nil editor)

api $ADMIN_TOKEN /episodes '{"number":12,"title":"Lodos","airs_on":"2027-03-05"}'
api $writer /episodes/12/revisions '{"based_on":0,"scenes":[{
  "number":"1","setting":{"location":"Yalı","space":"interior","light":"night"},"parts":[
    {"id":"arrival","eighths":3,"cast":["Can"],"dialogue":[]},
    {"id":"quarrel","eighths":9,"cast":["İpek","Can"],"dialogue":["DEFNE: Gitme.","ALİ: Neden?"]}]}]}'
api $director /episodes/12/reports '{"shot_on":"2027-03-01","revision":1,"scenes":[{"number":"1"}]}'
api $editor /episodes/12/takes/1/reviews '{"verdict":"accept"}'
api $editor /episodes/12/takes/2/reviews '{"verdict":"retake","note":"Boom in shot"}'
api $director /episodes/12/remaining    # 3 of 12 eighths are finished, and 9 are owed at YALI
curl -s -X PUT 127.0.0.1:8080/days/2027-03-02/1 -H "Authorization: Bearer $director" \
  --json '{"based_on":0,"parts":[{"episode":12,"part":"quarrel"}]}'    # the retake's call sheet
api $director /episodes/12/reports '{"shot_on":"2027-03-02","unit":1,"revision":1,"scenes":[],
  "carry_to":{"date":"2027-03-03","unit":1}}'    # rained off, so "carried" is ["quarrel"]
```

## API
Each call takes a bearer token, except `GET /healthz`. Send an `Idempotency-Key` header to make a write safe to retry. Lists marked * are paged: pass a reply's `next` as `?after=`.

| Call | Who | Body, or what it shows |
|-|-|-|
| `POST /accounts`, `GET /accounts`* | producer | `name`, and a `role`: `producer`, `writer`, `assistant_director` or `editor` |
| `POST /accounts/:id/token` | producer | A new token. The last one stops working, so this also locks out someone who has left. `ADMIN_TOKEN` only ends when that setting is changed |
| `POST /episodes`, `PATCH /episodes/:n` | producer | `number` (which can't be changed), `title`, `airs_on` |
| `POST /episodes/:n/revisions` | writer | `based_on` (the latest revision, or 0), `scenes`, and optionally a `note` |
| `POST /episodes/:n/reports` | assistant director | `shot_on`, the `revision` that was on set, `scenes` by their numbers in it, and optionally a `note`. Give a scene `"parts":["quarrel"]` if only some were filmed. A `unit` wraps that unit's day: what's left of the episode on it leaves it, and is listed in the reply's `dropped`. With that, `carry_to` puts those on another day, and they're listed in `carried` |
| `POST /episodes/:n/takes/:id/reviews` | editor | A `verdict` of `accept` or `retake`, and optionally a `note` and a `piece` |
| `GET /episodes`*, `/episodes/:n` | all | By air date, with each one's `length`, `finished` and `open` eighths |
| `GET /episodes/:n/remaining` | all | The open parts, `by_location` and `by_actor`. `to_film` is the `open` eighths less those in review, and `plan` divides that into `planned`, `at_risk` and `unplanned`. Each part has its `day`, or null |
| `GET /episodes/:n/parts` | all | The script's parts, each with its status and the takes that fit it |
| `GET /episodes/:n/revisions`\*, `…/revisions/:number`, `…/reports`\*, `…/takes`\* (`?report=`), `…/takes/:id/reviews`\* | all | The history |
| `PUT /days/:date/:unit` | assistant director | `based_on` (the day's `version`, or 0), and up to 200 `parts` such as `{"episode":12,"part":"quarrel"}`, from up to five episodes, in shooting order. Units are 1 to 9. It gets the call sheet |
| `GET /days/:date/:unit` | all | The call sheet: `version`, `eighths`, `by_actor`, and `parts` with their `episode` and `problems` |
| `GET /days`* | all | The days that have parts, with their `eighths` and those `at_risk` |
| `PUT /absences` | producer | An `actor`, and up to 400 `dates` that replace their dates away |
| `GET /absences`* | all | The actors who have any |
| `GET /unplanned?episodes=12,13` | all | The parts of one to five episodes that need filming and have no day, in `groups` by location and light |

A setting's `space` is `interior`, `exterior` or `both`, and its `light` is `dawn`, `day`, `dusk` or `night`. A part's status is `finished`, or else says why it's open: `not_filmed`, `in_review`, `retake` or `changed`.

To split or merge scenes, move their parts. To split **in the middle of a part**, replace it with pieces that have new ids and `"split_from":"quarrel"`. A piece keeps the whole's work if it has the same cast and setting, and an unbroken run of its lines. Two pieces can't count the same line of a take, and a silent piece has to fit in its whole's length. A verdict on the whole's take reaches all the pieces, unless it names one `piece`.

To **rejoin** the pieces, bring the whole back in their place. It's finished if its unchanged pieces join up into it and each has an accepted take, its own or the whole's. Verdicts on those takes go on counting for it, and for its pieces if it's split again.

To **split it another way, or merge some of its pieces,** give the new pieces new ids and the same `split_from`. Footage follows the lines. A piece or a whole is finished when each of its lines has accepted footage in some take of the scene, even if other pieces are unfilmed, turned down or rewritten. Accepting a take for a piece after all withdraws that piece's retake.

### The plan
A plan is refused whole for the first of these: 409 `stale_plan`, 400 for a part that's listed twice or isn't in its script, and then 409 `nothing_to_film`, `booked_twice`, `actor_away` or `actor_clash`. Nothing else is refused for the plan's sake. Instead, a planned part is **at risk** while it has any of the problems `actor_away`, `actor_clash` or `too_late` (on or after its air date).

A part keeps its place until it's cut or needs no filming, and hands it on when it's split or rejoined. NOTES.md has those rules.

A report that wraps a day can **carry** what it drops to another, with `"carry_to":{"date":"2027-03-03","unit":1}`. That has to be another day, dated on or after `shot_on`, and the report has to have a `unit`, or it gets 400. The parts go after those that the day already has, in their shooting order, and its `version` goes up by one, so a plan from the old list gets `stale_plan`. With nothing to carry, the day is left alone. Other episodes' parts wait for their own reports.

A plan's refusals and limits don't apply to a carry, so **look at the new day's call sheet.** A part whose actor is away or with another unit is carried, and is at risk there. The day may also pass 200 parts or five episodes, though its next plan can't.

A plan or a call sheet loads each of its episodes, which takes about 5 s for five at their quotas. Changes to those episodes wait for a plan while it does, and so does a report that carries to its date. A call sheet has 30 s, so it would fail if some 30 such episodes were carried to one day. Splits and carries can grow a date past what a request can read, at about 10 million actors' calls, or 70,000 parts with 140 actors each. Reading that date then gets 507.

### Limits of splitting
Writers don't say where in its whole a piece comes, so:
- **Overlapping pieces can both count a line that's said twice,** even if they're both the same one of the two.
- **Pieces that repeat a line** are only joined if they've been in the script together, in script order or else longest first, or if each one's place is clear. A piece's place is clear if its lines come just once in its whole, or once the script's order has left it only one. It keeps that place from then on, so use a new id for the same words elsewhere.
- **A piece whose place isn't clear stays open,** unless it has an accepted take of its own or of its whole, or the whole's pieces join up and have accepted footage of every place that it could be. Its footage doesn't count for another split either. It's still given a guessed place, and if that gives two pieces the same stretch of a take, the revision gets 400 or the acceptance 409. Issuing all of the pieces together, in order, makes their places clear. Rejoining the whole and giving the pieces new ids usually avoids the 400.
- **A piece that repeats a line loses its place when it's rewritten.** What was accepted for it then only counts if its whole had already joined up.
- **A silent piece could be any of its whole's footage.** It only joins up with pieces that it has been in the script with, and they need all of the length that the whole had when it was split. Once the whole is split another way, a retake may reopen more than was at fault, and an editor can accept the rest again.
- **A silent piece that has left the script holds back the others.** Until it has an accepted take of its own or of its whole, no part gets footage line by line from that scene, and none ever does if it was rewritten or the whole has changed since. A silent piece never gets footage in that way, and nor does its whole until their pieces have joined up once.
- **Each new silent piece needs every take of its rejoined whole,** which counts toward the episode's quota. So splitting it again gets 409 at a little over 300 pieces in each split. The same goes for pieces that all say the same line, if their places aren't clear. With over a thousand, the request may run out of memory and get 500. Nothing is saved in either case.

Whatever the lines are:
- **Footage only follows lines that are a run of the whole, as it was last written.** A piece that mixes them with rewritten lines gets none. Once the whole is changed, its earlier pieces' footage doesn't follow until they're issued again.
- **A trimmed whole isn't finished by a reshoot of what was left.** If it returns with lines that were never in a piece, it's `retake`. Issuing those lines as a piece first avoids that.

### Episodes that an older release saved
They're brought up to date when the server starts, so stop any older copies first. They keep their finished work, and gain what's now found line by line. A piece that had been finished by the same words from a piece beside it is reopened. These wrong answers can remain:

| What it shows | When | What an editor can do |
|-|-|-|
| `finished`, though its take was turned down | The earliest releases didn't carry a piece's retake to the same lines in another split, and those now count for it | Call for each such retake again, naming the `piece`. The take's reviews list them |
| `finished` by the same words elsewhere in its scene | A new piece was issued without the rest of a scene that repeats its lines, or such pieces were issued in another order. Its pieces and its whole may have the same footage | Call for a retake of the take that it shouldn't have, and then accept that take for the `piece` that was filmed. From then on, always name the `piece` when accepting it |
| `retake`, though the retake was withdrawn, or was of other lines | A take had a retake of one piece, and no piece still has the accepted lines, as when the scene was trimmed. Older reviews don't say which lines a piece had | Accept the take again, for the open `piece`, or with none if all of it is good |

## What's proved, and what's tested
The numbers are those of the rules in NOTES.md. src/promises.stet and src/histories.stet tell most of the proofs as short stories. They hold for every script and every take, with these gaps:
- They're about one episode, or one date's calls, in memory. They start once a request has been read and its spelling tidied, so it can still be refused for its form, its size, a quota or a stale `based_on`.
- They match lines by their words. If a scene says a line twice, they don't show that a piece has footage of the right one.
- They say less about **joined takes,** where the takes of several pieces finish their whole or its other pieces. That includes any footage that's found line by line or after a withdrawn retake, even from one take.

**Proved**
- (1) An episode's length is its finished eighths plus its open ones, and none are open only if every part is finished.
- (2) A finished part stays finished through a revision that keeps its cast, setting and dialogue, in any scene and position. An open one stays open, unless it's a piece or has been split.
- (12) A revision that only renumbers or moves parts finishes none of them, even a piece or a rejoined whole.
- (2) When a revision replaces a finished part with pieces, each unchanged piece is finished, even if its id has been used for that before, or the part was finished by joined takes.
- (2) When an unchanged whole replaces its pieces, it's finished if they have just its lines between them, and the same take of the whole is accepted for every one. That's only tested if it has had a silent piece, or repeats a line and has its pieces out of order.
- (3) A part whose cast, setting or dialogue changes from one revision to the next is open, however it was finished.
- (4) A finished part that's cut is finished when it returns unchanged, after any number of revisions. One that was open, or returns changed, is open, unless it's a piece or has been split.
- (5) A finished part has an accepted take with its cast, setting and lines, or joined takes with its cast and setting that have each of its lines between them.
- (5) No take counts unless an editor accepted it, for its part or for some piece. One that's turned down as a whole finishes nothing until it's accepted again.
- (5) These three are proved where a single take finishes a part, and only tested for joined takes:
  - A revision never makes more of a take's lines accepted.
  - A verdict changes only its own take, for just the parts that NOTES.md says it reaches.
  - A take that's turned down for one piece finishes none of that piece's lines until it's accepted again, however the scene is split later. If the piece's lines are no longer a run of the take's, that goes for all of the take's lines. Neither covers a line that another part in the script also has.
- (6) Every open part is listed under its location and each of its actors, and no other part is. Each entry has its parts in script order and adds up their eighths, and the locations add up to the episode's open eighths.
- A revision's scenes become parts with nothing added, lost or reordered. That step refuses only a repeated number or id, a piece beside the whole that it names, or more than 2,000 parts.
- The promises above aren't kept by refusing everything:
  - A revision is accepted if each `split_from` names the part's own whole, no line is in two parts that come from one whole, and any silent piece fits. It fits if its whole isn't in the script, and all of that whole's pieces come to at most an eighth more than the whole. Splitting a whole that repeats a line is only tested.
  - A call for a retake is always accepted, for the part that was filmed or any piece of it. So is an acceptance, unless it fits no part or would count a line twice. For joined takes, telling when that's so is only tested.
- Each part that a report is matched to is one that it names, as its pages have it. That a correct report is accepted, with no part left out, is only tested.
- (8) Each eighth to film is counted once, under the right one of planned, at risk and unplanned. Finding which parts need filming, have a day and are at risk is only tested.
- (9) Given a date's calls and who's away, a part has `actor_away`, `actor_clash` or `too_late` just when that's so, and a clash shows for both units. Loading those, and putting them on the call sheet, is only tested.
- When the plan follows a change, no part that's cut or needs no filming has a place. One that stays in the script and needs filming keeps its place, or stays unplanned. That the plan follows every change is only tested.
- (11) The places made for carried parts are on the new day, in order, and after the places that it already has. Loading those, and giving the new ones to the dropped parts, is only tested.

**Checked on every call**
- (5) The parts that a take finishes by itself have no line more often than the take does, and a silent piece fits in its whole when it's split off. It's proved that no revision or verdict gets past these checks. Counting lines by their words leaves the first of the limits of splitting.
- (12) A part that was open is held in review if a report or a call for a retake would finish it. It's proved that neither gets past this check.
- (1) The database refuses a saved length that isn't finished plus open.
- (8) The database refuses to put a part on two days.

**Only tested**
- Saving and loading, the routes, and the reason that a part is open, which `to_film` depends on. src/diary.tests is a plain model with splits, verdicts on pieces and old pages. Generated stories are played on it, on the board, and through the server and its database, and compared after each request.
- (2) That a part keeps its work if it's cut, and returns in pieces.
- (2) That pieces with takes of their own finish their whole, and that later verdicts and reports count for it and its other pieces.
- (2, 5) That a part is only finished by footage of its own place, that splitting and merging cost no finished lines, and that a withdrawn retake doesn't count. src/continuity.tests knows where each piece really comes, and checks generated stories against the latest verdict on each line. It has no silent or overlapping pieces, which only the diary and examples cover.
- (5) That joined takes count no line twice, and leave out no silent piece, and that overlapping pieces only make up a whole if each of its lines is plainly in one.
- (5) That a returning silent piece has to fit, and that lengthening a piece finishes no more of its whole.
- (5) That a silent piece holds its whole back, even once it's rewritten, and that splitting an accepted piece counts none of its lines twice.
- Which plans are refused, the places that pieces and wholes take, wrapping a day, carrying its parts (11), and the lists of days and unplanned parts. src/chart.tests is a plain model of those, which is played beside the diary.
- (10) That the plan changes no work and blocks no change. The diary knows nothing of the plan, and still agrees with a server that has one.
- (7, 8, 11) Simultaneous changes, plans and carries, in simulated orders and on the built server.
- Spelling and invisible characters, roles, retries, the migrations of saved parts and takes, and the largest and costliest episodes and days (test/, and slow/, which is run by hand).
