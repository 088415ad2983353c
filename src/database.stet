// The tables, and the rules that the database keeps.
import server/db
import server/db_rules
import server/idempotency_sql

pub type Migrations {}

// At startup the server runs any of these that it hasn't run before. To change a table, add a step
// at the end, and never edit one that has run. For a rule that spans rows, such as a total, add a
// step from server/db_rules.
pub Migrations is db.Schema {
  steps = [
    // Another app has another id, so neither starts on the other's database. Only change it if you
    // copy this project to begin a new app.
    db.app_id("f20b3db460fac351"),
    idempotency_sql.create_table,
    db.step(
      "create_account",
      """
        create table account (
          id bigserial primary key,
          name text not null,
          role text not null,
          token_hash bytea unique);
        insert into account (name, role) values ('admin', 'admin')
        """,
    ),
    db.step(
      "create_tulip",
      """
        create table tulip (
          id bigserial primary key,
          name text not null,
          name_key text not null unique)
        """,
    ),
    db.step(
      "describe_tulip",
      """
        create type fertility as enum ('fertile', 'sterile', 'unknown');
        alter table tulip
          add traits text[] not null default array[]::text[],
          add seed_fertility fertility not null default 'unknown',
          add pollen_fertility fertility not null default 'unknown'
        """,
    ),
    db.step(
      "add_parentage",
      """
        alter table tulip
          add seed_parent_id bigint references tulip,
          add pollen_parent_id bigint references tulip;
        create index on tulip (seed_parent_id);
        create index on tulip (pollen_parent_id)
        """,
    ),
    // A new tulip's parents have to be there before it, so only a correction can close a loop.
    db_rules.on_update(
      "not_own_ancestor",
      "tulip",
      """
        new.id not in (
          with recursive ancestor (id) as (
            values (new.seed_parent_id), (new.pollen_parent_id)
            union
            select unnest(array[tulip.seed_parent_id, tulip.pollen_parent_id])
            from tulip join ancestor on tulip.id = ancestor.id)
          select ancestor.id from ancestor where ancestor.id is not null)
        """,
      message: "a tulip can't be its own ancestor",
    ),
    db.step(
      "create_flowering",
      """
        create table flowering (
          tulip_id bigint not null references tulip on delete cascade,
          year integer not null,
          first_day date not null check (extract(year from first_day) = year),
          last_day date not null check (extract(year from last_day) = year),
          check (first_day <= last_day),
          primary key (tulip_id, year));
        create index on flowering (year)
        """,
    ),
    db.step(
      "create_pollen_lot",
      """
        create table pollen_lot (
          id bigserial primary key,
          tulip_id bigint not null references tulip,
          collected_on date not null,
          usable_until date not null,
          location text not null,
          status text not null check (status in ('stored', 'used_up', 'spoiled')),
          check (collected_on <= usable_until));
        create index on pollen_lot (tulip_id, id)
        """,
    ),
    db.step(
      "create_pollination",
      """
        create table pollination (
          id bigserial primary key,
          seed_parent_id bigint not null references tulip,
          pollen_parent_id bigint not null references tulip,
          made_on date not null,
          attempts integer not null check (attempts > 0),
          seeds integer check (seeds >= 0));
        create index on pollination (seed_parent_id, pollen_parent_id);
        create index on pollination (pollen_parent_id)
        """,
    ),
    // `not_own_ancestor` relies on this. The foreign keys alone would let one insert add a tulip
    // that's its own parent, or two that are each other's.
    db_rules.on_insert(
      "parents_come_first",
      "tulip",
      "coalesce(new.seed_parent_id, 0) < new.id and coalesce(new.pollen_parent_id, 0) < new.id",
      message: "a tulip's parents have to be recorded before it",
    ),
    // Account 1's token is a setting. The lock and the check stop an older build that's still
    // serving from storing another.
    db.step(
      "no_stored_token_for_admin",
      """
        lock table account;
        update account set token_hash = null where id = 1;
        alter table account
          add constraint no_stored_token_for_admin check (id <> 1 or token_hash is null)
        """,
    ),
    db.step(
      "add_tulip_status",
      """
        create type tulip_status as enum ('growing', 'lost', 'discarded');
        alter table tulip add status tulip_status not null default 'growing'
        """,
    ),
    // `router.change` saves an idempotency key for a day, and has no setting for that. This adds
    // 365 days to each, in the library's own table, so it covers every route and the keys already
    // there.
    db.step(
      "keep_keys_for_a_year",
      """
        create function keep_key_for_a_year() returns trigger language plpgsql as $$
          begin
            new.until_ms := new.until_ms + 365 * 86400000::bigint;
            return new;
          end $$;
        create trigger keep_key_for_a_year before insert on acted_once
          for each row execute function keep_key_for_a_year();
        update acted_once set until_ms = until_ms + 365 * 86400000::bigint
        """,
    ),
    // A token only signs in during the era in which it was given, so ending that revokes them all.
    // An older build would let them in again.
    db.step(
      "add_token_era",
      """
        create table token_era (era bigint not null);
        insert into token_era values (0);
        alter table account add token_era bigint not null default 0
        """,
    ).block_rollback(),
    // Stored names and traits get the form that `tulips.key_of` gives, and the check stops an older
    // build that's still serving from storing any other. Tulips whose names come to match all stay,
    // so each but the first gets a `namesake` other than 0 until it's renamed.
    db.step(
      "single_spaces",
      """
        create function single_spaced(words text) returns text language sql immutable
          return regexp_replace(words,
            '[\\t-\\r \\u0085\\u00a0\\u1680\\u2000-\\u200a\\u2028\\u2029\\u202f\\u205f\\u3000]+', ' ', 'g');
        create function is_single_spaced(name_key text, traits text[]) returns boolean language sql
          return name_key || array_to_string(traits, ',')
            = single_spaced(name_key || array_to_string(traits, ','));
        alter table tulip drop constraint tulip_name_key_key, add namesake bigint not null default 0;
        set constraints all immediate;
        update tulip set name_key = single_spaced(name_key),
          traits = array(
            select single_spaced(trait) from unnest(traits) with ordinality listed (trait, place)
            group by 1 order by min(place))
        where not is_single_spaced(name_key, traits);
        update tulip set namesake = id where exists (
          select from tulip earlier where earlier.name_key = tulip.name_key and earlier.id < tulip.id);
        alter table tulip
          add constraint tulip_name_key_key unique (name_key, namesake),
          add constraint single_spaces check (is_single_spaced(name_key, traits))
        """,
    ),
  ]
}
