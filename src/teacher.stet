// The teacher's login, which is whatever TEACHER_NAME and TEACHER_PASSWORD say at a start.
import error
import settings
import server/account { PasswordRules }
import server/config
import server/members { PasswordHash }
import server/rules
import server/saved_state { Tx }
import ./state { database, teacher_role }

// If a setting is missing or can't be used, no account changes.
pub fn set_up() {
  name = Env.get("TEACHER_NAME")?.exact_bytes().into_text() else ""
  update_login(name) catch e {
    problem = match e.server_kind() {
      :bad_name => config.invalid("TEACHER_NAME", "no account can have that name")
      :name_taken => config.invalid("TEACHER_NAME", "a student has that name")
      else => e
    }

    if refuses_start(problem, is_named: not name.is_empty()) { fail problem }
    Log.line("WARNING: the teacher's login wasn't set. {problem}")
  }
}

// Whether a login that couldn't be set stops the server from starting, or is only warned of.
fn refuses_start(problem: error.Error, is_named: Bool) -> Bool {
  // After a failure such as the disk's, going on would keep a login that the teacher has replaced.
  if problem.cause is not :setting { return true }

  // A slip in a setting shouldn't stop a class that's under way. But a server with no accounts has
  // no earlier login to fall back on, so it starts only if it wasn't asked for a teacher.
  has_no_accounts = database.members().list().items.is_empty()
  has_no_accounts and is_named
}

// The password is hashed twice, since neither hash can do the other's job.
// - `State.teacher_password_hash` is a text that the next start can compare with its setting, so
//   that an unchanged login keeps its tokens. An account can't be made from it.
// - The account takes a `PasswordHash`, which can't be read back or compared.
fn update_login(name: Str) {
  if name.is_empty() {
    fail config.invalid("TEACHER_NAME", "it isn't set, or isn't UTF-8")
  }

  // This comes first, since it's what reports a missing or unusable password as a bad setting.
  saved_hash = database.state().teacher_password_hash
  hash = hash_of_setting(saved_hash)
  if hash == saved_hash and database.members().by_name(name)?.role == teacher_role { return }

  // That call never hands over the password, so it's read again.
  secret = settings.secret("TEACHER_PASSWORD") else panic("it has just been hashed")
  account_hash = members.hash_password(secret.expose(), database)
  database.change(rules.no_caller(), (state, tx) => {
    // A login that has leaked has to be replaceable even when memory is short or the disk is full.
    tx.allow_when_full()
    replace_teachers(edit tx, name, account_hash)
    state.teacher_password_hash = hash
  })
}

// Returns the saved hash itself if TEACHER_PASSWORD still matches it.
fn hash_of_setting(saved_hash: Text?) -> Text {
  last = saved_hash else return account.hash_env_password("TEACHER_PASSWORD", PasswordRules {})
  account.hash_env_password_if_changed("TEACHER_PASSWORD", PasswordRules {}, last) else last
}

// Data from an earlier release can have several teachers. Removing an account ends its tokens.
fn replace_teachers(edit tx: Tx, name: Str, password: PasswordHash) {
  permission = members.allowed_by_app()
  for earlier in tx.members.list().items.filter(member => member.role >= teacher_role) {
    members.remove_account(edit tx, earlier.id, permission, database)
  }

  added = members.add_account(edit tx, name, password, database)
  members.set_role(edit tx, added.id, teacher_role, permission, database)

  // Without this, `by_name` wouldn't find a teacher whose name is an email address.
  if added.unconfirmed {
    members.confirm_address(edit tx, added.id, added.name, permission, database)
  }
}
