// The tables, and the rules that the database keeps.
import server/db
import server/db_rules
import server/idempotency_sql

// This is part of migrations that have run, so it can't be edited either.
const box_suits_household: Literal = """
  not exists (
    select 1 from box_line
    join recipe on recipe.dish_id = box_line.dish_id
    join exclusion on exclusion.ingredient = recipe.ingredient
    where box_line.box_id = new.id and exclusion.household_id = new.household_id)
  and (select coalesce(sum(count), 0) from box_line where box_id = new.id)
    <= (select freezer_capacity from household where id = new.household_id)
  """

pub type Migrations {}

// At startup the server runs any of these that it hasn't run before. To change a table, add a step
// at the end, and never edit one that has run.
pub Migrations is db.Schema {
  steps = [
    // Another app has another id, so neither starts on the other's database.
    db.app_id("72c2f52a0691153a"),
    idempotency_sql.create_table,
    db.step(
      "create_account",
      """
        create table account (
          id bigserial primary key,
          name text not null,
          role text not null,
          token_hash bytea unique);
        insert into account (name, role) values ('admin', 'coordinator')
        """,
    ),
    db.step(
      "create_menu",
      """
        create table ingredient (name text primary key check (name <> ''));
        create table dish (
          id bigserial primary key,
          name text not null unique,
          count bigint not null check (count >= 0));
        create table recipe (
          dish_id bigint not null references dish,
          ingredient text not null references ingredient,
          noted_at timestamptz not null default now(),
          primary key (dish_id, ingredient))
        """,
    ),
    db.step(
      "create_household",
      """
        create table household (
          id bigserial primary key,
          enrolled_at timestamptz not null default now(),
          name text not null,
          address text not null,
          phone text not null,
          delivery_day text not null,
          freezer_capacity bigint not null check (freezer_capacity >= 0),
          meals_per_week bigint not null check (meals_per_week > 0),
          reserve_target bigint not null check (reserve_target >= 0),
          is_active boolean not null,
          likes bigint[] not null,
          dislikes bigint[] not null);
        create table exclusion (
          household_id bigint not null references household,
          ingredient text not null references ingredient,
          noted_at timestamptz not null default now(),
          primary key (household_id, ingredient))
        """,
    ),
    db.step(
      "create_absence",
      """
        create table absence (
          id bigserial primary key,
          household_id bigint not null references household,
          first_day date not null,
          last_day date check (last_day >= first_day));
        create index absence_by_household on absence (household_id, id)
        """,
    ),
    db.step(
      "create_visit",
      """
        create table visit (
          id bigserial primary key,
          household_id bigint not null references household,
          kind text not null,
          day date not null,
          meals jsonb not null,
          recorded_by bigint not null references account);
        create index visit_by_household on visit (household_id, day, id)
        """,
    ),
    db.step(
      "create_earlier_plan",
      """
        create table earlier_plan (
          household_id bigint not null references household,
          until_day date not null,
          meals_per_week bigint not null check (meals_per_week > 0),
          primary key (household_id, until_day))
        """,
    ),
    db.step(
      "create_call",
      """
        create table call (
          id bigserial primary key,
          household_id bigint not null references household,
          visit_id bigint unique references visit on delete set null,
          raised_on date not null,
          since date not null,
          until date not null,
          eaten bigint not null,
          expected bigint not null,
          closed_by bigint references account,
          outcome text);
        create unique index one_open_call on call (household_id) where closed_by is null
        """,
    ),
    db.step(
      "create_box",
      """
        create table box (
          id bigserial primary key,
          household_id bigint not null references household,
          due_on date not null,
          is_sealed boolean not null default false);
        create index box_by_household on box (household_id);
        create unique index one_unsealed_box on box (household_id) where not is_sealed;
        create table box_line (
          box_id bigint not null references box on delete cascade,
          dish_id bigint not null references dish,
          purpose text not null,
          count bigint not null check (count > 0),
          primary key (box_id, dish_id, purpose));
        create index box_line_by_dish on box_line (dish_id)
        """,
    ),
    db_rules.always(
      "packed_within_count",
      "dish",
      "count >= (select coalesce(sum(count), 0) from box_line where dish_id = dish.id)",
    ),
    db.step(
      "create_drop_key",
      """
        create table drop_key (
          account_id bigint not null references account,
          key_hash bytea not null,
          primary key (account_id, key_hash))
        """,
    ),

    // An exclusion or a smaller freezer can come at any time, so these two only apply as a box is
    // planned and as it's sealed. After that, its slip holds meals back.
    db_rules.on_insert("planned_box_suits", "box", box_suits_household),
    db_rules.on_update("sealed_box_suits", "box", box_suits_household),
    db.step(
      "create_ended_clash",
      """
        create table ended_clash (
          household_id bigint not null references household,
          dish_id bigint not null references dish,
          ingredient text not null references ingredient,
          since timestamptz not null,
          until timestamptz not null default now());
        create index ended_clash_by_household on ended_clash (household_id)
        """,
    ),

    // A sealed box can be brought forward even if it has meals to hold back.
    db_rules.on_update(
      "newly_sealed_box_suits",
      "box",
      """
        (old.is_sealed and old.household_id = new.household_id) or (
          not exists (
            select 1 from box_line
            join recipe on recipe.dish_id = box_line.dish_id
            join exclusion on exclusion.ingredient = recipe.ingredient
            where box_line.box_id = new.id and exclusion.household_id = new.household_id)
          and (select coalesce(sum(count), 0) from box_line where box_id = new.id)
            <= (select freezer_capacity from household where id = new.household_id))
        """,
    ),
    db_rules.drop("sealed_box_suits"),
    db.step(
      "add_visit_recorded_at",
      "alter table visit add column recorded_at timestamptz not null default now()",
    ),
    db.step(
      "admin_has_no_stored_token",
      """
        update account set token_hash = null where id = 1;
        alter table account add constraint admin_has_no_stored_token
          check (id <> 1 or token_hash is null)
        """,
    ),
    db.step(
      "add_call_reason",
      """
        alter table call
          add column reason text not null default 'eating_less',
          add column dish_ids bigint[],
          alter column since drop not null,
          alter column until drop not null,
          alter column eaten drop not null,
          alter column expected drop not null,
          add constraint call_fits_reason check (
            num_nonnulls(since, until, eaten, expected) = case reason when 'eating_less' then 4 else 0 end
            and (dish_ids is not null) = (reason = 'excluded_meal'));
        drop index one_open_call;
        create unique index one_open_call on call (household_id, reason) where closed_by is null
        """,
    ),
    db.step(
      "create_restock",
      """
        create table restock (
          id bigint primary key default 1 check (id = 1),
          day date not null)
        """,
    ),
    db.step(
      "add_call_days",
      """
        alter table call
          add column days date[],
          add column notes text[],
          add constraint call_days_fit_reason check (
            (days is null) = (reason in ('eating_less', 'excluded_meal'))
            and (notes is not null) = (reason = 'worry'))
        """,
    ),
    db.step(
      "add_visit_ran_out",
      "alter table visit add column ran_out boolean not null default false",
    ),
    db.step(
      "add_visit_capacity",
      """
        alter table visit
          add column capacity bigint check (capacity >= 0),
          add constraint full_has_capacity check ((capacity is not null) = (kind = 'full'))
        """,
    ),
    db.step("add_call_revision", "alter table call add column revision bigint not null default 1"),
    db_rules.on_update(
      "call_revision_counts_news",
      "call",
      """
        new.revision = old.revision + case
          when (new.days, new.notes, new.dish_ids, new.since, new.until, new.eaten, new.expected)
            is distinct from
            (old.days, old.notes, old.dish_ids, old.since, old.until, old.eaten, old.expected)
          then 1 else 0 end
        """,
    ),
  ]
}
