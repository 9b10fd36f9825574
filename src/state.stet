// What the server saves, and the rules that it follows. Rows are held in memory, and each change is
// synced to a log on disk before the reply is sent.
import time { Date }
import server/members
import server/saved_state
import server/store
import ../share/book { Book }
import ./roles { Role }
import ./rules

// A form shows the message that follows each `where`.
pub type UserName = Text
  where not it.is_blank() and it.char_count() <= 100, "Enter a name of up to 100 characters."

// A week takes orders while it's open. Production freezes them, so that the harvest doesn't move.
pub type Stage = open | in_production | closed

pub data Week { stage: Stage, book: Book }

pub type State {
  // By user id. Show these to others, and not email addresses.
  pub names: store.Table<Text, UserName> = store.Table(),
  pub weeks: store.Table<Date, Week> = store.Table(),  // by their Mondays
}

pub State is store.Tables

pub const database = saved_state.Database<State>.new()

// Users sign in with an email address that they've shown is theirs. Their session is in a cookie.
pub const store_options: saved_state.Options = saved_state.Options {
  members: members.Options {
    token_transport: :cookie,
    names: :confirmed_emails,
    // So that an admin who leaves can be removed by another. Any admin can then demote or disable
    // the rest, so say that in your README.
    top_role: Role.admin.rank(),
  },
}

pub State is saved_state.Stored {
  keeps_members = true
  keeps_jobs = true
  staff_role = Role.manager.rank()  // The lowest rank for an export that takes `Staff`.

  // This runs after every change, whichever mutation, job or sign-up made it. If a rule is broken,
  // nothing is saved. rules.stet spells them out.
  fn rules(before: State, after: State, edit tx: saved_state.Tx) {
    State { names, weeks: _ } = after
    is_manager = tx.role >= Role.manager.rank()

    only_own_name = names.all_changes(before.names, (member_id, _, _) => member_id == tx.user_id)
    tx.guard_rule("only a manager can set someone else's name", only_own_name or is_manager)

    kept_managed = tx.keeps_rule(
      "only a manager runs a week",
      is_manager or rules.terms_and_stages_stay(before, after),
    )
    proved require kept_managed

    kept_closed =
      tx.keeps_rule("a closed week never changes", rules.closed_weeks_stay(before, after))
    proved require kept_closed

    kept_limit = tx.keeps_rule(
      "a week never needs more batches than can be made",
      rules.batches_can_be_made(before, after),
    )
    proved require kept_limit
  }
}
