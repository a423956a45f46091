// The tables. The tests check every statement in the program against them.
import server/db
import server/db_rules
import server/idempotency_sql

pub type Migrations {}

// At startup the server runs any of these that it hasn't run before. To change a table, add a step
// at the end, and never edit one that has run.
pub Migrations is db.Schema {
  steps = [
    // Another app has another id, so neither starts on the other's database.
    db.app_id("7985c6f00402ea40"),
    idempotency_sql.create_table,
    db.step(
      "create_account",
      """
        create table account (
          id bigserial primary key,
          name text not null,
          role text not null,
          token_hash bytea unique);
        insert into account (name, role) values ('admin', 'producer')
        """,
    ),
    db.step(
      "create_episode",
      "create table episode (number bigint primary key, title text not null, airs_on date not null)",
    ),
    db.step(
      "create_revision",
      """
        alter table episode add revision bigint not null default 0;
        create table revision (
          episode bigint not null references episode,
          number bigint not null,
          issued_by bigint not null references account,
          issued_at timestamptz not null default now(),
          note text not null,
          scenes jsonb not null,
          primary key (episode, number))
        """,
    ),
    db.step(
      "create_part",
      """
        alter table episode
          add length bigint not null default 0,
          add finished bigint not null default 0,
          add open bigint not null default 0,
          add constraint eighths_add_up check (length = finished + open);
        create table part (
          episode bigint not null references episode,
          id text not null,
          content text not null,
          accepted bigint[] not null,
          rejected bigint[] not null,
          primary key (episode, id))
        """,
    ),

    // A request loads all of an episode's parts and takes, so each has a quota.
    db_rules.always(
      "parts_fit",
      "episode",
      """
        (select count(*) from part where part.episode = episode.number) <= 10000 and
        (select coalesce(sum(octet_length(content)), 0) from part
          where part.episode = episode.number) <= 8000000
        """,
      message: "an episode keeps at most 10,000 parts or 8 MB of them, including cut ones",
    ),
    db.step(
      "create_report",
      """
        create table report (
          episode bigint not null,
          number bigint not null,
          revision bigint not null,
          shot_on date not null,
          filed_by bigint not null references account,
          note text not null,
          primary key (episode, number),
          foreign key (episode, revision) references revision);
        create table take (
          episode bigint not null,
          id bigint not null,
          report bigint not null,
          scene text not null,
          part text not null,
          content text not null,
          primary key (episode, id),
          foreign key (episode, report) references report,
          foreign key (episode, part) references part)
        """,
    ),
    db_rules.always(
      "takes_fit",
      "episode",
      """
        (select count(*) from take where take.episode = episode.number) <= 10000 and
        (select coalesce(sum(octet_length(content)), 0) from take
          where take.episode = episode.number) <= 16000000
        """,
      message: "an episode keeps at most 10,000 takes, or 16 MB of their pages",
    ),
    db.step(
      "create_review",
      """
        create table review (
          id bigserial primary key,
          episode bigint not null,
          take bigint not null,
          verdict text not null,
          note text not null,
          reviewed_by bigint not null references account,
          reviewed_at timestamptz not null default now(),
          foreign key (episode, take) references take);
        create index review_by_take on review (episode, take, id)
        """,
    ),
    db.step(
      "split_parts",
      """
        alter table part add wholes text[] not null default array[]::text[];
        alter table review add piece text, add foreign key (episode, piece) references part
        """,
    ),

    // Each part gets its length from the last revision that had it. The default lets the last build
    // go on adding parts during a deploy, and they get their lengths at the next revision.
    db.step(
      "measure_parts",
      """
        alter table part add eighths bigint not null default 1;
        update part set eighths = latest.eighths
        from (
          select distinct on (episode, written ->> 'id')
            episode, written ->> 'id' as id, (written ->> 'eighths')::bigint as eighths
          from revision, jsonb_array_elements(scenes) scene,
            jsonb_array_elements(scene -> 'parts') written
          order by episode, written ->> 'id', number desc) latest
        where part.episode = latest.episode and part.id = latest.id
        """,
    ),
    db.step(
      "remember_silence",
      """
        alter table part add was_silent boolean not null default false;
        update part set was_silent = true
        where (episode, id) in (
          select episode, written ->> 'id'
          from revision, jsonb_array_elements(scenes) scene,
            jsonb_array_elements(scene -> 'parts') written
          where jsonb_array_length(written -> 'dialogue') = 0)
        """,
    ),

    // The last revision that had each part shows whether a whole has been back since its pieces.
    db.step(
      "order_parts",
      """
        alter table part add arrival bigint not null default 0;
        update part set arrival = latest.number
        from (
          select episode, written ->> 'id' as id, max(number) as number
          from revision, jsonb_array_elements(scenes) scene,
            jsonb_array_elements(scene -> 'parts') written
          group by episode, written ->> 'id') latest
        where part.episode = latest.episode and part.id = latest.id
        """,
    ),

    // An İ with a second dot now reads as İ, so a cast can't have a name in both spellings.
    db.step(
      "one_dot",
      """
        create function with_one_dot(written jsonb) returns jsonb language sql as $$
          select jsonb_set(written, array['cast'], coalesce(
            jsonb_agg(distinct regexp_replace(actor, 'İ\u{307}+', 'İ', 'g')), '[]'))
          from jsonb_array_elements_text(written -> 'cast') actor $$;
        update part set content = with_one_dot(content::jsonb)::text where content like '%İ\u{307}%';
        update take set content = with_one_dot(content::jsonb)::text where content like '%İ\u{307}%';
        update revision set scenes = (
          select jsonb_agg(jsonb_set(scene, array['parts'], (
            select jsonb_agg(with_one_dot(written) order by p)
            from jsonb_array_elements(scene -> 'parts') with ordinality as parts (written, p))) order by s)
          from jsonb_array_elements(scenes) with ordinality as pages (scene, s))
        where scenes::text like '%İ\u{307}%';
        drop function with_one_dot
        """,
    ),

    // A piece keeps each of its wholes' ids, and may have a verdict on each of their takes.
    db_rules.always(
      "splits_fit",
      "episode",
      """
        (select coalesce(sum(cardinality(part.wholes)), 0) from part
          where part.episode = episode.number) <= 100000 and
        (select coalesce(sum(counts.pieces * counts.takes), 0) from (
          select sum(links.piece) as pieces, sum(1 - links.piece) as takes from (
            select unnest(part.wholes) as whole, 1 as piece from part where part.episode = episode.number
            union all
            select take.part, 0 from take where take.episode = episode.number) links
          group by links.whole) counts) <= 200000
        """,
      message: "an episode's pieces have at most 100,000 wholes and 200,000 takes of those, in all",
    ),

    // Invisible characters are now dropped, which could leave a saved cast with a name twice, or a
    // name or a line blank. A blank actor or line is removed, and a blank location becomes "?".
    // Parts and takes are written with no spaces in their JSON, since their quotas count its bytes.
    db.step(
      "drop_invisibles",
      `
        create function has_invisibles(saved jsonb) returns boolean language sql as $$
          select saved::text ~ '[\u00ad\u200b\u200e\u200f\u2060\ufeff]' $$;
        create function visible(typed text) returns text language sql as $$
          select normalize(btrim(regexp_replace(
            regexp_replace(typed, '[\u00ad\u200b\u200e\u200f\u2060\ufeff]', '', 'g'),
            ' +', ' ', 'g')), nfc) $$;
        create function visible_name(typed text) returns text language sql as $$
          select nullif(regexp_replace(visible(typed), 'İ\u0307+', 'İ', 'g'), '') $$;
        create function visible_setting(setting jsonb) returns json language sql as $$
          select row_to_json(tidied) from (
            select coalesce(visible_name(setting ->> 'location'), '?') as location,
              setting -> 'space' as space, setting -> 'light' as light) tidied $$;
        create function visible_content(setting jsonb, written jsonb) returns json language sql as $$
          select row_to_json(tidied) from (
            select visible_setting(setting) as setting,
              array(
                select visible_name(actor)
                from jsonb_array_elements_text(written -> 'cast') with ordinality as actors (actor, n)
                where visible_name(actor) is not null group by 1 order by min(n)) as "cast",
              array(
                select visible(said)
                from jsonb_array_elements_text(written -> 'dialogue') with ordinality as lines (said, n)
                where visible(said) <> '' order by n) as dialogue) tidied $$;
        update part set content = visible_content(content::jsonb -> 'setting', content::jsonb)::text
        where has_invisibles(content::jsonb);
        update take set content = visible_content(content::jsonb -> 'setting', content::jsonb)::text
        where has_invisibles(content::jsonb);
        update revision set scenes = (
          select jsonb_agg(scene || jsonb_build_object(
            'setting', visible_setting(scene -> 'setting'),
            'parts', (
              select jsonb_agg(
                written || (visible_content(scene -> 'setting', written)::jsonb - 'setting') order by p)
              from jsonb_array_elements(scene -> 'parts') with ordinality as parts (written, p))) order by s)
          from jsonb_array_elements(scenes) with ordinality as pages (scene, s))
        where has_invisibles(scenes);
        drop function has_invisibles, visible, visible_name, visible_setting, visible_content
        `,
    ),

    // A piece was last split off by the first revision to name its whole since that was in the
    // script.
    db.step(
      "remember_origins",
      """
        alter table part add origin jsonb not null default 'null';
        with written as (
          select episode, number, item ->> 'id' as id, item -> 'eighths' as eighths,
            item ->> 'split_from' as split_from,
            lag(number, 1, 0::bigint) over (partition by episode, item ->> 'id' order by number) as previous
          from revision, jsonb_array_elements(scenes) scene, jsonb_array_elements(scene -> 'parts') item)
        update part set origin = latest.origin
        from (
          select distinct on (piece.episode, piece.id) piece.episode, piece.id, jsonb_build_object(
            'whole', whole.id, 'whole_eighths', whole.eighths, 'eighths', piece.eighths) as origin
          from written piece join written whole
            on whole.episode = piece.episode and whole.id = piece.split_from
          where piece.previous < piece.number - 1
            and whole.number between piece.previous + 1 and piece.number
          order by piece.episode, piece.id, piece.number desc, whole.number desc) latest
        where part.episode = latest.episode and part.id = latest.id
        """,
    ),

    // An arrival becomes a revision's number. A piece starts with its whole's last change.
    db.step(
      "remember_stays",
      """
        alter table part
          add changed_in bigint not null default 0,
          add stays jsonb not null default '[]';
        with written as (
          select episode, number, item ->> 'id' as id, jsonb_build_array(
            scene -> 'setting', item -> 'dialogue',
            array(select jsonb_array_elements_text(item -> 'cast') order by 1)) as content
          from revision, jsonb_array_elements(scenes) scene, jsonb_array_elements(scene -> 'parts') item),
        compared as (
          select episode, id, number, number - row_number() over history as absences,
            content <> lag(content) over history as is_change
          from written window history as (partition by episode, id order by number)),
        stay as (
          select episode, id, min(number) as first, max(number) as last,
            max(number) filter (where is_change) as changed_in
          from compared group by episode, id, absences)
        update part set arrival = found.arrival, changed_in = found.changed_in,
          stays = case when cardinality(wholes) > 0 then found.stays else '[]' end
        from (
          select episode, id, max(first) as arrival, coalesce(max(changed_in), 0) as changed_in,
            jsonb_agg(jsonb_build_object('first', first, 'last', last) order by first) as stays
          from stay group by episode, id) found
        where part.episode = found.episode and part.id = found.id;
        update part set changed_in = greatest(changed_in, (
          select max(whole.changed_in) from part whole
          where whole.episode = part.episode and whole.id = any(part.wholes)
            and whole.changed_in < (part.stays -> 0 ->> 'first')::bigint))
        where cardinality(wholes) > 0
        """,
    ),
    db.step(
      "join_pieces",
      """
        alter table part
          add start bigint not null default 0,
          add accepted_in jsonb not null default '[]',
          add joins text not null default 'null'
        """,
    ),

    // A join has a copy of its part's pages, so it shares their quota.
    db_rules.always(
      "joins_fit",
      "episode",
      """
        (select coalesce(sum(octet_length(content) + coalesce(octet_length(nullif(joins, 'null')), 0)), 0)
          from part where part.episode = episode.number) <= 8000000
        """,
      message: "an episode keeps at most 8 MB of parts, including the ways that they join up",
    ),

    // SQL can't find joins, so these episodes are marked for `storage.upgrade_saved_episodes`.
    db.step(
      "mark_unjoined",
      """
        alter table episode add is_unjoined boolean not null default false;
        update episode set is_unjoined = true
        where number in (select episode from part where cardinality(wholes) > 0)
          and number in (select episode from take)
        """,
    ),
    db.step(
      "create_absence",
      "create table absence (actor text primary key, dates date[] not null)",
    ),

    // A booking's key keeps its part off every other day.
    db.step(
      "create_day",
      """
        create table day (
          date date not null,
          unit bigint not null,
          version bigint not null,
          primary key (date, unit));
        create table booking (
          episode bigint not null,
          part text not null,
          date date not null,
          unit bigint not null,
          position bigint[] not null,
          primary key (episode, part),
          foreign key (episode, part) references part,
          foreign key (date, unit) references day);
        create index booking_by_day on booking (date, unit)
        """,
    ),
    db.step("index_absences", "create index absence_by_date on absence using gin (dates)"),

    // A saved piece's start may have been a wrong guess, so none is settled.
    db.step("settle_places", "alter table part add lines_after bigint"),

    // A take gets its last verdict as a whole, as if that were given as soon as it was filmed. The
    // lines that its pieces had aren't known, so a later retake of one counts against all of them.
    db.step(
      "remember_rulings",
      """
        alter table take add rulings jsonb not null default '[]';
        with judged as (
          select review.episode, review.take, review.id, review.verdict, report.revision,
            nullif(review.piece, take.part) as piece
          from review
            join take on take.episode = review.episode and take.id = review.take
            join report on report.episode = take.episode and report.number = take.report),
        latest as (
          select distinct on (episode, take) episode, take, verdict, revision from judged
          where piece is null or verdict = 'retake' order by episode, take, id desc)
        update take set rulings = jsonb_build_array(jsonb_build_object(
          'verdict', verdict, 'revision', revision, 'piece', null, 'start', null, 'size', 0))
        from latest where take.episode = latest.episode and take.id = latest.take
        """,
    ),

    // Footage is now found line by line, so these are marked to be upgraded again.
    db.step(
      "mark_ungathered",
      """
        update episode set is_unjoined = true
        where number in (select episode from part where cardinality(wholes) > 0)
          and number in (select episode from take)
        """,
    ),
  ]
}
