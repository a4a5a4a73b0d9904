// The tables.
import server/db
import server/db_rules

pub type Migrations {}

// Two of the steps below have this in them, so it can't be edited either.
const is_not_withdrawn: Literal = """
  not exists (select 1 from withdrawal where withdrawal.dive = new.dive
    and withdrawal.plan = new.plan and withdrawal.revision = new.revision)
  """

// At startup the server runs any of these that it hasn't run before. To change a table, add a step
// at the end, and never edit one that has run.
pub Migrations is db.Schema {
  steps = [
    // Another app has another id, so neither starts on the other's database.
    db.app_id("9801c7360f653ee6"),
    db.step(
      "create_account",
      """
        create table account (
          name text primary key,
          role text not null,
          token_hash bytea unique);
        insert into account (name, role) values ('admin', 'admin')
        """,
    ),
    db.step(
      "create_payload",
      """
        create table payload (
          name text primary key,
          grams bigint not null,
          registered_by text not null references account)
        """,
    ),
    db.step(
      "create_dive_and_item",
      """
        create table dive (
          name text primary key,
          required_lift_grams bigint not null check (required_lift_grams > 0));
        create table item (
          dive text not null references dive,
          name text not null,
          payload text references payload,
          grams bigint,
          forward_mm bigint not null,
          starboard_mm bigint not null,
          primary key (dive, name),
          constraint aboard_once unique (payload, dive),
          constraint has_one_weight check ((payload is null) <> (grams is null)))
        """,
    ),
    db_rules.always(
      "dive_has_hull",
      "dive",
      "exists (select 1 from item where item.dive = dive.name and item.name = 'hull')",
    ),
    db_rules.always(
      "item_quota",
      "dive",
      "(select count(*) from item where item.dive = dive.name) <= 500",
      message: "A dive can have at most 500 items.",
    ),
    db.step(
      "create_attachment",
      """
        create table attachment (
          dive text not null,
          name text not null,
          kind text not null,
          from_item text not null,
          to_item text not null,
          primary key (dive, name),
          foreign key (dive, from_item) references item,
          foreign key (dive, to_item) references item,
          constraint joins_two_items check (from_item <> to_item))
        """,
    ),
    db_rules.always(
      "attachment_quota",
      "dive",
      "(select count(*) from attachment where attachment.dive = dive.name) <= 2000",
      message: "A dive can have at most 2000 attachments.",
    ),
    db.step(
      "create_release",
      """
        create table release (
          dive text not null references dive,
          name text not null,
          primary key (dive, name));
        create table opening (
          dive text not null,
          release text not null,
          attachment text not null,
          primary key (dive, release, attachment),
          foreign key (dive, release) references release on delete cascade,
          foreign key (dive, attachment) references attachment on delete cascade);
        create index opening_by_attachment on opening (dive, attachment)
        """,
    ),
    db_rules.always(
      "release_quota",
      "dive",
      "(select count(*) from release where release.dive = dive.name) <= 200",
      message: "A dive can have at most 200 releases.",
    ),
    db.step(
      "create_plan",
      """
        create table plan (
          dive text not null references dive,
          name text not null,
          releases text[] not null,
          sheds text[] not null,
          primary key (dive, name))
        """,
    ),
    // Triggers raise the revision, so that no later route, or a repair by hand, can forget to.
    db.step(
      "add_revision",
      """
        alter table dive add column revision bigint not null default 1;

        create function revise_dive() returns trigger language plpgsql as $$
        begin
          update dive set revision = revision + 1 where name in (old.dive, new.dive);
          return null;
        end $$;
        create trigger revises_dive after insert or delete on item
          for each row execute function revise_dive();
        create trigger revises_dive_if_changed after update on item
          for each row when (old is distinct from new) execute function revise_dive();
        create trigger revises_dive after insert or update or delete on attachment
          for each row execute function revise_dive();
        create trigger revises_dive after insert or update or delete on release
          for each row execute function revise_dive();
        create trigger revises_dive after insert or update or delete on opening
          for each row execute function revise_dive();

        create function revise_carriers() returns trigger language plpgsql as $$
        begin
          update dive set revision = revision + 1
          where name in (select item.dive from item where item.payload = new.name);
          return null;
        end $$;
        create trigger revises_carriers after update on payload
          for each row when (old.grams <> new.grams) execute function revise_carriers();

        create function revise_self() returns trigger language plpgsql as $$
        begin
          new.revision := old.revision + 1;
          return new;
        end $$;
        create trigger revises_self before update on dive
          for each row when (old.required_lift_grams <> new.required_lift_grams)
          execute function revise_self()
        """,
    ),
    db.step(
      "create_approval",
      """
        create table approval (
          dive text not null,
          plan text not null,
          revision bigint not null,
          approved_by text not null references account,
          approved_at timestamptz not null,
          primary key (dive, plan),
          foreign key (dive, plan) references plan)
        """,
    ),
    // An approval stands while its revision is the dive's. So one that's saved for a later
    // revision, or a revision that went back, would come to stand for a rig that nobody reviewed.
    // These two aren't steps from db_rules, which would run each time that any row revises a dive.
    db.step(
      "approval_is_valid",
      """
        create function check_approval() returns trigger language plpgsql as $$
        begin
          if new.revision is distinct from (select revision from dive where name = new.dive)
            or not exists (select 1 from account where name = new.approved_by and role = 'supervisor')
          then
            raise exception 'only a supervisor approves, and only the current revision'
              using errcode = 'check_violation';
          end if;
          return null;
        end $$;
        create trigger approval_is_valid after insert or update on approval
          for each row execute function check_approval()
        """,
    ),
    // Lowering a revision raises it instead.
    db.step(
      "revision_never_falls",
      """
        create or replace trigger revises_self before update on dive for each row
          when (old.required_lift_grams <> new.required_lift_grams or new.revision < old.revision)
          execute function revise_self()
        """,
    ),
    db_rules.on_update("plan_is_final", "plan", "false"),
    // The first admin's token is the setting ADMIN_TOKEN, so changing that has to lock them out.
    db.step(
      "admin_has_no_stored_token",
      """
        update account set token_hash = null where name = 'admin';
        alter table account add constraint admin_has_no_stored_token
          check (name <> 'admin' or token_hash is null)
        """,
    ),
    // A reweighing revises only the dives that it sees carrying the payload. Postgres notices that
    // it has missed one only if the reweighing and the mounting are both serializable.
    db.step(
      "reweighing_is_serializable",
      """
        create function check_serializable() returns trigger language plpgsql as $$
        begin
          if current_setting('transaction_isolation') <> 'serializable' then
            raise exception 'a payload is reweighed or mounted only in a serializable transaction'
              using errcode = 'check_violation', hint = 'Use "begin isolation level serializable".';
          end if;
          return null;
        end $$;
        create trigger is_serializable after update of grams on payload
          for each row execute function check_serializable()
        """,
    ),
    db.step(
      "mounting_is_serializable",
      """
        create trigger is_serializable after insert or update of dive, payload on item
          for each row when (new.payload is not null) execute function check_serializable()
        """,
    ),
    // A truncate runs no row's trigger. db_rules refuses one of the rig's other tables.
    db.step(
      "truncating_openings_revises",
      """
        create function revise_all() returns trigger language plpgsql as $$
        begin
          update dive set revision = revision + 1;
          return null;
        end $$;
        create trigger revises_all after truncate on opening execute function revise_all()
        """,
    ),
    // This takes the cascade away, so an attachment can't be removed from under a release.
    db.step(
      "opening_keeps_attachment",
      """
        alter table opening drop constraint opening_dive_attachment_fkey,
          add constraint opening_dive_attachment_fkey
            foreign key (dive, attachment) references attachment
        """,
    ),
    // An older build would show a withdrawn approval as standing, so it must not start.
    db.step(
      "create_withdrawal",
      """
        create table withdrawal (
          dive text not null,
          plan text not null,
          revision bigint not null,
          withdrawn_by text not null references account,
          withdrawn_at timestamptz not null,
          primary key (dive, plan, revision),
          foreign key (dive, plan) references plan)
        """,
    ).block_rollback(),
    db_rules.on_update("withdrawal_is_final", "withdrawal", "false"),
    db_rules.on_delete("withdrawal_is_kept", "withdrawal", "false"),
    db_rules.on_insert("new_approval_not_withdrawn", "approval", is_not_withdrawn),
    db_rules.on_update("changed_approval_not_withdrawn", "approval", is_not_withdrawn),
    // An older build would overlook a snag, so it must not start.
    db.step(
      "add_plan_snagged",
      """
        alter table plan add column snagged text[] not null default array[]::text[],
          add constraint hull_is_not_snagged check ('hull' <> all(snagged))
        """,
    ).block_rollback(),
    // A plan's version is to its lists as a dive's revision is to its rig, and never falls either.
    db.step(
      "add_plan_version",
      """
        alter table plan add column version bigint not null default 1;

        create function raise_version() returns trigger language plpgsql as $$
        begin
          new.version := old.version + 1;
          return new;
        end $$;
        create trigger raises_version before update on plan for each row
          when ((old.releases, old.sheds, old.snagged) <> (new.releases, new.sheds, new.snagged)
            or new.version < old.version)
          execute function raise_version()
        """,
    ),
    // An older build would show a corrected plan as still approved, so it must not start.
    db.step(
      "add_approval_plan_version",
      """
        alter table approval add column plan_version bigint not null default 1;

        create function check_plan_version() returns trigger language plpgsql as $$
        begin
          if new.plan_version is distinct from
            (select version from plan where dive = new.dive and name = new.plan)
          then
            raise exception 'only the current version of a plan is approved'
              using errcode = 'check_violation';
          end if;
          return null;
        end $$;
        create trigger plan_version_is_current after insert or update on approval
          for each row execute function check_plan_version()
        """,
    ).block_rollback(),
    // Its approval and its withdrawals go by its name.
    db_rules.on_update("plan_keeps_name", "plan", "new.dive = old.dive and new.name = old.name"),
    db_rules.drop("plan_is_final"),
  ]
}
