// The tables. `stet test` checks every statement in the program against them.
import server/db
import server/db_rules
import server/idempotency_sql

pub type Migrations {}

// At startup the server runs any of these that it hasn't run before. To change a table, add a step
// at the end, and never edit one that has run. For a rule that spans rows, such as a total, add a
// step from server/db_rules (`stet doc SQL-RULES.checked`).
pub Migrations is db.Schema {
  steps = [
    // Another app has another id, so neither starts on the other's database. Only change it if you
    // copy this project to begin a new app.
    db.app_id("4cd1737c1598adcb"),
    idempotency_sql.create_table,
    db.step(
      "create_account",
      """
        create table account (
          id bigserial primary key,
          name text not null,
          role text not null check (role in ('reader', 'contributor', 'reviewer', 'admin')),
          token_hash bytea unique);
        insert into account (name, role) values ('admin', 'admin')
        """,
    ),
    // `term_key` is the term without its case, and is only for looking senses up.
    db.step(
      "create_sense",
      """
        create table sense (
          id bigserial primary key,
          language text not null,
          term text not null,
          term_key text not null,
          definition text not null,
          register text not null check (register in ('everyday', 'clinical')),
          author_id bigint not null references account);
        create index sense_by_term on sense (term_key, language);
        create index sense_by_language on sense (language, id)
        """,
    ),
    db_rules.on_update(
      "sense_is_never_reworded",
      "sense",
      """
        new.language = old.language and new.term = old.term and new.definition = old.definition
          and new.register = old.register
        """,
    ),
  ]
}
