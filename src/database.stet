// The tables. Every statement in the program is checked against them.
import server/db
import server/db_rules
import server/idempotency_sql

pub type Migrations {}

// At startup the server runs any of these that it hasn't run before. To change a table, add a step
// at the end, and never edit one that has run.
pub Migrations is db.Schema {
  steps = [
    // Another app has another id, so neither starts on the other's database.
    db.app_id("cea661cfed54af24"),
    idempotency_sql.create_table,
    db.step(
      "create_parade",
      """
        create table parade (
          id bigserial primary key,
          name text not null,
          gap_m integer not null check (gap_m >= 0),
          drum_distance_m integer not null check (drum_distance_m >= 0))
        """,
    ),
    db.step(
      "create_account",
      """
        create table account (
          id bigserial primary key,
          name text not null,
          role text not null check (role in ('leader', 'marshal')),
          token_hash bytea unique);
        insert into account (name, role) values ('Marshal', 'marshal')
        """,
    ),
    db.step(
      "create_group",
      """
        create table parade_group (
          id bigserial primary key,
          parade_id bigint not null references parade,
          name text not null,
          name_key text not null,
          kind text not null check (kind in ('band', 'dancers', 'riders', 'float')),
          length_m integer not null check (length_m > 0),
          since_year integer not null,
          leader_id bigint references account,
          band_id bigint references parade_group on delete set null check (band_id <> id),
          has_horses boolean,
          has_drums boolean,
          constraint entered_once unique (parade_id, name_key));
        create unique index group_by_parade on parade_group (parade_id, id);
        create index group_by_band on parade_group (band_id)
        """,
    ),
    db_rules.always(
      "own_band_is_a_band",
      "parade_group",
      """
        band_id is null or exists (
          select 1 from parade_group band
          where band.id = parade_group.band_id
            and band.parade_id = parade_group.parade_id and band.kind = 'band')
        """,
      message: "A group's own band has to be a band in the same parade.",
    ),
    db.step(
      "create_request",
      """
        create table request (
          id bigserial primary key,
          parade_id bigint not null,
          group_id bigint not null,
          kind text not null check (kind in ('ahead_of', 'directly_behind')),
          other_id bigint not null check (other_id <> group_id),
          status text not null default 'pending'
            check (status in ('pending', 'accepted', 'refused', 'declined')),
          foreign key (parade_id, group_id) references parade_group (parade_id, id) on delete cascade,
          foreign key (parade_id, other_id) references parade_group (parade_id, id) on delete cascade,
          constraint asked_once unique (group_id, kind, other_id));
        create index request_by_parade on request (parade_id, id);
        create index request_by_other on request (other_id)
        """,
    ),
    db_rules.always(
      "follows_own_band",
      "request",
      """
        kind <> 'directly_behind' or exists (
          select 1 from parade_group asker
          where asker.id = request.group_id and asker.band_id = request.other_id)
        """,
      message: "The group has asked to march directly behind its band. Withdraw that first.",
    ),
    db.step(
      "add_refusal",
      """
        alter table request add column refusal jsonb,
          add constraint refusal_is_explained check ((status = 'refused') = (refusal is not null))
        """,
    ),

    // A parade's accepted requests can all be kept, whoever writes them. A handler judges a request
    // first, so breaking one of these is a bug. Deleting one can't cause a contradiction.
    db_rules.on_insert("starts_pending", "request", "new.status = 'pending'"),

    // A new contradiction would involve the asker's block. So its groups each need a place of their
    // own, in the order that they're promised, and nothing that's behind it may lead back into it.
    db_rules.on_update(
      "accepted_requests_agree",
      "request",
      """
        new.status <> 'accepted' or (
          with recursive
            tie as (
              select link.group_id, link.other_id from request link
              where link.parade_id = new.parade_id
                and link.status = 'accepted' and link.kind = 'directly_behind'),
            neighbor as (
              select tie.other_id as id, tie.group_id as next_id, 1 as step from tie
              union all select tie.group_id, tie.other_id, -1 from tie),
            block as (
              select new.group_id as id, 0 as place
              union
              select neighbor.next_id, block.place + neighbor.step
              from block join neighbor on neighbor.id = block.id
              where abs(block.place) <= (select count(*) from tie)),
            promise as (
              select link.other_id, block.place
              from block join request link on link.group_id = block.id
              where link.status = 'accepted' and link.kind = 'ahead_of'),
            behind as (
              select promise.other_id as id from promise
              where promise.other_id not in (select block.id from block)
              union
              select later.id from behind, lateral (
                select link.other_id as id from request link
                where link.group_id = behind.id and link.status = 'accepted'
                union all select tie.group_id from tie where tie.other_id = behind.id) later)
          select count(distinct block.id) = count(*) and count(distinct block.place) = count(*)
            and not exists (
              select 1 from promise join block other on other.id = promise.other_id
              where other.place < promise.place)
            and not exists (select 1 from behind join block again on again.id = behind.id)
          from block)
        """,
    ),

    // An edition has its own copy of all that it shows, and refers to no group or request. Its JSON
    // is kept as text, since no statement looks inside and it can have 250,000 warnings.
    db.step(
      "create_edition",
      """
        create table edition (
          parade_id bigint not null references parade,
          number bigint not null,
          published_at timestamptz not null default now(),
          layout text not null,
          changes text not null,
          primary key (parade_id, number))
        """,
    ),
    db_rules.on_insert(
      "editions_are_consecutive",
      "edition",
      """
        new.number = 1 or exists (
          select 1 from edition earlier
          where earlier.parade_id = new.parade_id and earlier.number = new.number - 1)
        """,
    ),
    db_rules.on_update("edition_never_changes", "edition", "false"),
    db_rules.on_delete("edition_is_never_deleted", "edition", "false"),

    // With follows_own_band, this leaves a change of band as the only way to name another group.
    db_rules.on_update(
      "ahead_of_never_moves",
      "request",
      "new.other_id = old.other_id or old.kind = 'directly_behind'",
    ),

    // The marshal whose lock-out ends the token. It's null if MARSHAL_TOKEN issued it, or if it's
    // older than this step.
    db.step(
      "add_token_issuer",
      """
        alter table account add column token_issuer_id bigint references account;
        create index account_by_token_issuer on account (token_issuer_id)
        """,
    ),

    // A promise to follow a band can be withdrawn, or go with the group that asked for it.
    db_rules.on_delete(
      "promise_never_goes_with_band",
      "request",
      """
        old.status <> 'accepted' or old.kind <> 'directly_behind'
          or exists (select 1 from parade_group band where band.id = old.other_id)
          or not exists (select 1 from parade_group asker where asker.id = old.group_id)
        """,
    ),
  ]
}
