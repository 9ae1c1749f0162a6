// The tables, and the rules that the database itself keeps.
import server/db
import server/db_rules
import server/idempotency_sql

pub type Migrations {}

// At startup the server runs any of these that it hasn't run before. To change a table, add a step
// at the end, and never edit one that has run.
pub Migrations is db.Schema {
  steps = [
    // Another app has another id, so neither starts on the other's database. Only change it if you
    // copy this project to begin a new app.
    db.app_id("1184783489bbad17"),
    idempotency_sql.create_table,
    db.step(
      "create_account",
      """
        create table account (
          id bigserial primary key,
          name text not null,
          role text not null,
          token_hash bytea unique);
        insert into account (name, role) values ('admin', 'admin')
        """,
    ),
    db.step(
      "create_post",
      """
        create table post (
          id bigserial primary key,
          name text not null unique,
          utc_offset_minutes integer not null)
        """,
    ),
    db.step(
      "create_reading",
      """
        create table reading (
          id bigserial primary key,
          post_id bigint not null references post,
          at timestamptz not null,
          height_m numeric(8, 3) not null,
          submitted_by bigint not null references account,
          submitted_at timestamptz not null default now(),
          withdrawn_by bigint references account,
          withdrawn_at timestamptz);
        create index reading_by_time on reading (post_id, at, id);
        create unique index one_reading_at_a_time on reading (post_id, at) where withdrawn_at is null
        """,
    ),
    db.step(
      "create_gauge_move",
      """
        create table gauge_move (
          id bigserial primary key,
          post_id bigint not null references post,
          at timestamptz not null,
          reported_by bigint not null references account,
          reported_at timestamptz not null default now(),
          withdrawn_by bigint references account,
          withdrawn_at timestamptz);
        create index gauge_move_by_time on gauge_move (post_id, at, id);
        create unique index one_move_at_a_time on gauge_move (post_id, at) where withdrawn_at is null
        """,
    ),
    db.step(
      "create_calibration",
      """
        create table calibration (
          id bigserial primary key,
          post_id bigint not null references post,
          kind text not null generated always as (terms ->> 'kind') stored,
          starts_at timestamptz not null,
          terms jsonb not null,
          status text not null default 'proposed',
          proposed_by bigint not null references account,
          proposed_at timestamptz not null default now(),
          approved_by bigint references account,
          approved_at timestamptz,
          retired_by bigint references account,
          retired_at timestamptz);
        create index calibration_by_time on calibration (post_id, starts_at, id);
        create unique index one_approved_at_a_time on calibration (post_id, kind, starts_at)
          where status = 'approved'
        """,
    ),
    db_rules.always(
      "zero_has_its_move",
      "calibration",
      """
        kind <> 'zero' or status in ('replaced', 'withdrawn') or exists (
          select 1 from gauge_move
          where post_id = calibration.post_id and at = calibration.starts_at and withdrawn_at is null)
        """,
      message: "A zero is proposed or approved for that move. Withdraw the zero first.",
    ),
    db.step(
      "create_revision",
      """
        create table revision (
          post_id bigint not null references post,
          number integer not null check (number >= 1),
          previous integer generated always as (nullif(number - 1, 0)) stored,
          first_date date not null,
          last_date date not null,
          reason text not null,
          changed_days integer not null,
          published_by bigint not null references account,
          published_at timestamptz not null default now(),
          primary key (post_id, number),
          foreign key (post_id, previous) references revision (post_id, number));
        create table published_day (
          post_id bigint not null,
          revision integer not null,
          date date not null,
          readings integer not null,
          level_m numeric(8, 3),
          corrected_level_m numeric(8, 3),
          peak_level_m numeric(8, 3),
          flow_m3s numeric(11, 3),
          no_flow text,
          is_flooded boolean,
          primary key (post_id, date, revision),
          foreign key (post_id, revision) references revision (post_id, number),
          check ((flow_m3s is null) <> (no_flow is null)));
        create index published_day_by_revision on published_day (post_id, revision)
        """,
    ),

    // What was issued can't be edited or deleted. Nor can a day be slipped into an old revision,
    // since that has its count, or a revision in before another, since their numbers have no gaps.
    db_rules.on_update("revision_is_final", "revision", "false"),
    db_rules.on_delete("revision_is_kept", "revision", "false"),
    db_rules.on_update("published_day_is_final", "published_day", "false"),
    db_rules.on_delete("published_day_is_kept", "published_day", "false"),
    db_rules.always(
      "revision_has_its_days",
      "revision",
      """
        changed_days = (
          select count(*) from published_day
          where published_day.post_id = revision.post_id and published_day.revision = revision.number)
        """,
    ),

    // Only an approved calibration is used, so no route can put one to use in anyone else's name.
    db_rules.on_insert("calibration_starts_as_proposal", "calibration", "new.status = 'proposed'"),
    db_rules.on_update(
      "approved_by_a_hydrologist",
      "calibration",
      """
        new.status <> 'approved' or exists (
          select 1 from account where id = new.approved_by and role = 'hydrologist')
        """,
    ),

    // Account 1 signs in with a setting, which no request can end. It has no other token, so that
    // changing the setting ends all of its access.
    db.step("clear_first_admin_token", "update account set token_hash = null where id = 1"),
    db_rules.on_update(
      "first_admin_token_is_a_setting",
      "account",
      "old.id <> 1",
      message: "That account's token is the setting ADMIN_TOKEN. Change it, and restart the server.",
    ),
    db.step(
      "add_step_allowed",
      "alter table revision add column step_allowed boolean not null default false",
    ),
    db.step(
      "add_method",
      """
        alter table published_day
          add column method text not null default 'plain',
          add constraint day_without_readings_is_marked check (
            readings > 0 or method = 'filled'
            or num_nonnulls(level_m, corrected_level_m, peak_level_m, flow_m3s, is_flooded) = 0)
        """,
    ),
    db.step(
      "add_rise",
      """
        alter table published_day
          add column rise_m numeric(8, 3),
          add constraint rise_needs_a_level check (rise_m is null or level_m is not null)
        """,
    ),

    // A calibration was always retired by the transaction that approved its replacement, so the two
    // have the same time.
    db.step(
      "add_replaced_by",
      """
        alter table calibration add column replaced_by bigint unique references calibration;
        update calibration set replaced_by = later.id from calibration later
        where calibration.status = 'replaced' and later.approved_at = calibration.retired_at
          and (later.post_id, later.kind, later.starts_at)
            = (calibration.post_id, calibration.kind, calibration.starts_at)
        """,
    ),
  ]
}
