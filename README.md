# Scenes Still Owed

An HTTP service, on Postgres, that matches a serial's daily shooting reports to its changing script, and shows what each episode still needs before it airs.

Writers issue **revisions**. A revision is the episode's whole script: scenes, each with a setting and one or more **parts**. A part has an id, a cast, dialogue and a length in eighths of a page. Assistant directors file **reports**, which make a **take** of each part filmed, and editors accept takes or call for retakes. Work follows a part's id, so scenes can be renumbered, moved, split, merged, cut and brought back around it.

## Running it
Postgres 14 or later has to be installed.

    export ADMIN_TOKEN=$(openssl rand -hex 16)
    stet run    # http://127.0.0.1:8080, on a development database

`stet release` builds it into out/. A release reads `DATABASE_URL`, `ADMIN_TOKEN`, and optionally `HOST`, `PORT` and `HOSTS` (the names that it answers to). In a shell with the same `ADMIN_TOKEN`:

```sh
api() { curl -s "127.0.0.1:8080$2" -H "Authorization: Bearer $1" ${3:+--json "$3"}; echo; }
hire() {
  id=$(api $ADMIN_TOKEN /accounts '{"name":"'$1'","role":"'$2'"}' | tr -dc 0-9)
  api $ADMIN_TOKEN /accounts/$id/token '{}' | cut -d'"' -f4
}
writer=$(hire Ece writer) director=$(hire Mert assistant_director) editor=$(hire Nil editor)

api $ADMIN_TOKEN /episodes '{"number":12,"title":"Lodos","airs_on":"2027-03-05"}'
api $writer /episodes/12/revisions '{"based_on":0,"scenes":[{
  "number":"1","setting":{"location":"Yalı","space":"interior","light":"night"},"parts":[
    {"id":"arrival","eighths":3,"cast":["Can"],"dialogue":[]},
    {"id":"quarrel","eighths":9,"cast":["İpek","Can"],"dialogue":["DEFNE: Gitme.","ALİ: Neden?"]}]}]}'
api $director /episodes/12/reports '{"shot_on":"2027-03-01","revision":1,"scenes":[{"number":"1"}]}'
api $editor /episodes/12/takes/1/reviews '{"verdict":"accept"}'
api $editor /episodes/12/takes/2/reviews '{"verdict":"retake","note":"Boom in shot"}'
api $director /episodes/12/remaining    # 3 of 12 eighths are finished, and 9 are owed at YALI
```

## API
Each call takes a bearer token, except `GET /healthz`. Send an `Idempotency-Key` header to make a write safe to retry. Lists marked * are paged: pass a reply's `next` as `?after=`.

| Call | Who | Body, or what it shows |
|-|-|-|
| `POST /accounts`, `GET /accounts`* | producer | `name`, and a `role`: `producer`, `writer`, `assistant_director` or `editor` |
| `POST /accounts/:id/token` | producer | A new token. The last one stops working, so this also locks out someone who has left |
| `POST /episodes`, `PATCH /episodes/:n` | producer | `number` (which can't be changed), `title`, `airs_on` |
| `POST /episodes/:n/revisions` | writer | `based_on` (the latest revision, or 0), `scenes`, and optionally a `note` |
| `POST /episodes/:n/reports` | assistant director | `shot_on`, the `revision` that was on set, `scenes` by their numbers in it, and optionally a `note`. Give a scene `"parts":["quarrel"]` if only some were filmed |
| `POST /episodes/:n/takes/:id/reviews` | editor | A `verdict` of `accept` or `retake`, and optionally a `note` and a `piece` |
| `GET /episodes`*, `/episodes/:n` | all | By air date, with each one's `length`, `finished` and `open` eighths |
| `GET /episodes/:n/remaining` | all | The open parts, `by_location` and `by_actor`. `to_film` is the `open` eighths less those in review |
| `GET /episodes/:n/parts` | all | The script's parts, each with its status and the takes that fit it |
| `GET /episodes/:n/revisions`\*, `…/revisions/:number`, `…/reports`\*, `…/takes`\* (`?report=`), `…/takes/:id/reviews`\* | all | The history |

A setting's `space` is `interior`, `exterior` or `both`, and its `light` is `dawn`, `day`, `dusk` or `night`. A part's status is `finished`, or else says why it's open: `not_filmed`, `in_review`, `retake` or `changed`.

To split or merge scenes, move their parts. To split **in the middle of a part**, replace it with pieces that have new ids and `"split_from":"quarrel"`. A piece keeps the whole's work if it has the same cast and setting, and an unbroken run of its lines. A verdict on the whole's take reaches all the pieces, unless it names one `piece`.

## What's proved, and what's tested
Proved of the rules in src/board.stet and src/progress.stet, for every script (see also src/promises.stet):
- An episode's length is its finished eighths plus its open ones, and none are open only if every part is finished.
- A part with the same id, cast, setting and dialogue stays finished, or open, in any scene and position. That's also so if it returns after being cut for any number of revisions.
- A part whose cast, setting or dialogue changes from one revision to the next is open.
- An unchanged piece of a finished part is finished.
- A finished part has a take that's marked accepted, and has its cast, setting and lines. That the marks follow editors' verdicts is only tested.
- The locations' open eighths add up to the episode's. Which parts are under each location and actor is only tested, against a plain model.

The database checks on each write that the saved length is finished plus open. The rest is only tested: reading a revision's scenes into parts, saving and loading, matching a report to its pages, the reason that a part is open, spelling, roles, retries, simultaneous changes, and the largest episodes (test/largest.py).
