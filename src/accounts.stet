// Engineers' accounts. Nobody signs themselves up, since a second account would let them approve
// their own run.
import backoff
import error
import json { Json }
import sql
import system
import server/account
import server/auth
import server/db { Page, Tx }
import server/http { Anyone, NoLimit, Request, Response, SignedIn, Staff }
import server/members
import server/members_sql
import server/owned
import server/tables
import server/verbs { Verbs }

const accounts = members_sql.Accounts {}

pub const admin_role = 1

pub fn add_routes(edit router: http.Router<Text>) {
  router.write("POST /logout", log_out)
  router.read("GET /engineers", list)
  router.change("POST /engineers/:id/disable", disable)
  router.change("POST /engineers/:id/enable", enable)

  // These hash a password, so they get a longer time limit.
  router.with(members.slow, group => {
    group.write("POST /login", log_in)
    group.write("POST /password", change_password)
    group.write("POST /engineers", add_engineer)
  })
}

// This runs at every start, so it waits for the database, as the migrations do. A server that
// exited would leave its runs standing. It's safe to repeat, since a name is only ever added once.
pub fn add_first_admin() {
  backoff.retry(
    () => members.add_admin_from_env("ADMIN_NAME", "ADMIN_PASSWORD", accounts, admin_role),
    should_retry: e => error.is_unavailable(e.status, e.cause),
    max_attempts: system.no_limit,
  )
}

pub fn sign_in(request: http.SignInRequest) -> auth.SignIn<Text> {
  members_sql.identify_caller(request, accounts)
}

// No account is renamed or removed, so a name stands for one person for good, and records use it.
pub fn name_of(edit tx: Tx, caller: SignedIn<Text>) -> Text {
  tx.one<Text>("select name from {members_sql.member_names()} member where id = {caller.id}")
    else panic("an account is never removed")
}

// server/members limits the guessing of passwords itself.
fn log_in(_: Anyone<NoLimit>, request: Request) -> Response {
  members.log_in_by_name(request, accounts)
}

fn log_out(caller: SignedIn<Text>, request: Request) -> Response {
  members.log_out(request, caller, accounts)
}

data PasswordChange is Json { old_password: account.Password, password: account.Password }

fn change_password(caller: SignedIn<Text>, request: Request, change: PasswordChange) -> Response {
  PasswordChange { old_password, password } = change
  members.new_password(request, caller, old_password, password, accounts, (_, member) => {
    member.to_response()
  })
}

data NewEngineer is Json { name: Text, password: account.Password }

fn add_engineer(_: Staff<Text>, request: Request, new: NewEngineer) -> Response {
  members.sign_up(request, members.Login(new.name, new.password), accounts, (_, member) => {
    member.to_member().to_response(201)
  })
}

// All that the list shows of an account.
data Listed is Json { id: Text, name: Text, role: Int, disabled: Bool }

fn list(_: Staff<Text>, paging: owned.Wanted<100>) -> Page<Listed> {
  wanted = paging.page()

  // The library would start after any text. A real `next` is an account's id, and none is removed.
  if wanted.after is some(id) and members_sql.get(id) is none {
    fail error.bad_request("after has to be the value of next from an earlier page")
  }

  page = members_sql.list(wanted.after else "", wanted.limit)
  items = page.items.map(member => {
    Listed { id: member.id, name: member.name, role: member.role, disabled: member.disabled }
  })

  Page { items, next: page.next }
}

// ## Who's disabled

// The library only tells who's disabled outside a transaction, so this table has their ids too. The
// database rejects a change that would make the two differ.
type Disabled {}
Disabled is tables.Shared { name = "disabled_engineer" }

// The key of a lock that reruns share, and that a disabling takes alone. Without it, a rerun could
// read the table just before a disabling, and then appear with that engineer's approval after the
// admin had been answered. It's an advisory lock, since there's no row yet to lock. Those span the
// whole database, so the key has the schema's name in it.
const disabling_lock: Sql = "hashtext(current_schema() || '.disabled_engineer')"

fn disable(admin: Staff<Text>, edit tx: Tx, id: Str) {
  members.disable(edit tx, id, members.as_staff(admin), accounts)
  tx.execute("select pg_advisory_xact_lock({disabling_lock})")
  tx.execute("insert into {Disabled.rows()} (id) values ({id}) on conflict (id) do nothing")
}

// This needs no lock. A rerun that misses an enabling only leaves an approval behind, as it would
// have if it had come a moment sooner.
fn enable(admin: Staff<Text>, edit tx: Tx, id: Str) {
  // The library won't touch an admin's account, but that's never disabled anyway.
  members.enable(edit tx, id, members.as_staff(admin), accounts) catch e {
    if e.code != "outranked" { fail e }
  }

  tx.execute("delete from {Disabled.rows()} where id = {id}")
}

// The names of those who are disabled. Nobody else can be until `tx` ends.
pub fn hold_disabled(edit tx: Tx) -> Set<Text> {
  _ = tx.one<Bool>("select true from pg_advisory_xact_lock_shared({disabling_lock})")
  Set.of(
    tx.all<Text>(
      "select name from {members_sql.member_names()} member join {Disabled.rows()} using (id)"
    )
  )
}
