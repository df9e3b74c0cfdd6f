// The tables, and the rules that the database itself keeps.
import server/db
import server/db_rules
import server/idempotency_sql

pub type Migrations {}

// At startup the server runs any of these that it hasn't run before. To change a table, add a step
// at the end, and never edit one that has run.
pub Migrations is db.Schema {
  steps = [
    // Another app has another id, so neither starts on the other's database. Only change it if you
    // copy this project to begin a new app.
    db.app_id("9ce51a5d5fac8bb3"),
    idempotency_sql.create_table,
    db.step(
      "create_account",
      """
        create table account (
          id bigserial primary key,
          name text not null,
          role text not null,
          token_hash bytea unique);
        insert into account (name, role) values ('admin', 'admin')
        """,
    ),
    db.step(
      "create_class",
      "create table class (id bigserial primary key, name text not null unique)",
    ),
    db.step(
      "create_member",
      """
        create table member (id bigserial primary key, name text not null);
        create table class_change (
          member_id bigint not null references member,
          effective_on date not null,
          class_id bigint references class,
          primary key (member_id, effective_on))
        """,
    ),
    db.step(
      "create_bylaws",
      """
        create table bylaws (
          id bigserial primary key,
          effective_on date not null unique,
          rules jsonb not null)
        """,
    ),
    db.step(
      "create_settlement",
      """
        create table settlement (
          id bigserial primary key,
          member_id bigint not null references member,
          year integer not null,
          kind text not null check (kind in ('payment', 'waiver')),
          settled_on date not null,
          amount numeric(9, 2) check ((amount is not null) = (kind = 'payment')),
          reason text check ((reason is not null) = (kind = 'waiver')),
          recorded_at timestamptz not null default now(),
          voided_at timestamptz);
        create index settlement_by_member on settlement (member_id);
        create unique index settled_once on settlement (member_id, year) where voided_at is null
        """,
    ),
    db.step(
      "create_meeting",
      """
        create table meeting (
          id bigserial primary key,
          title text not null,
          held_on date not null,
          cutoff_on date not null check (cutoff_on <= held_on))
        """,
    ),
    db.step(
      "create_office",
      """
        create table office (id bigserial primary key, name text not null unique);
        create table term (
          id bigserial primary key,
          member_id bigint not null references member,
          office_id bigint not null references office,
          starts_on date not null,
          ends_on date not null check (starts_on <= ends_on));
        create index term_by_holder on term (member_id, office_id)
        """,
    ),
    db_rules.always(
      "terms_never_overlap",
      "term",
      """
        not exists (
          select 1 from term other
          where other.member_id = term.member_id and other.office_id = term.office_id
            and other.id <> term.id
            and other.starts_on <= term.ends_on and term.starts_on <= other.ends_on)
        """,
      message: "that member already holds that office on some of those days",
    ),
    db.step(
      "add_terms_start",
      """
        alter table meeting add terms_start_on date check (held_on <= terms_start_on);
        update meeting set terms_start_on = held_on;
        alter table meeting alter terms_start_on set not null
        """,
    ),
    db.step(
      "create_certificate",
      """
        create table certificate (
          meeting_id bigint primary key references meeting,
          bylaws_id bigint not null references bylaws,
          certified_by bigint not null references account,
          certified_at timestamptz not null default now(),
          roll jsonb not null)
        """,
    ),
    db_rules.on_update("certificate_is_final", "certificate", "false"),
    db_rules.on_delete("certificate_is_kept", "certificate", "false"),
    db_rules.on_update(
      "certified_meeting_is_final",
      "meeting",
      "not exists (select 1 from certificate where meeting_id = old.id)",
    ),
    db.step(
      "first_admin_has_no_stored_token",
      """
        update account set token_hash = null where id = 1;
        alter table account add check (id <> 1 or token_hash is null)
        """,
    ),
    // Each entry carries the charge that its year's first one fixed, which for older ones is none.
    // An older build would take an instalment for the whole year's dues, so it must not start.
    db.step(
      "add_charge",
      """
        alter table settlement add charge numeric(9, 2) check (charge > 0);
        drop index settled_once;
        create index settlement_by_year on settlement (year, member_id)
        """,
    ).block_rollback(),
    // An entry is its year's first, or follows payments toward the same charge that fall short.
    db_rules.on_insert(
      "entry_fits_its_year",
      "settlement",
      """
        (select coalesce(
            bool_and(other.kind = 'payment' and other.charge is not distinct from new.charge)
              and sum(other.amount) < new.charge,
            count(*) = 0)
          from settlement other
          where other.member_id = new.member_id and other.year = new.year
            and other.id <> new.id and other.voided_at is null)
        """,
    ),
    // An entry's knitter begins its year as a member, or takes a class during it. It's a plain
    // trigger, since db_rules would add others that slow every write to class_change.
    db.step(
      "entry_is_for_a_member",
      """
        create function check_membership() returns trigger language plpgsql as $$ begin
          if (select class_id from class_change
              where member_id = new.member_id and effective_on <= make_date(new.year, 1, 1)
              order by effective_on desc limit 1) is null
            and not exists (
              select 1 from class_change
              where member_id = new.member_id and class_id is not null
                and effective_on between make_date(new.year, 1, 1) and make_date(new.year, 12, 31))
          then raise check_violation using constraint = 'entry_is_for_a_member';
          end if;
          return new;
        end $$;
        create trigger entry_is_for_a_member after insert on settlement
          for each row execute function check_membership()
        """,
    ),
  ]
}
