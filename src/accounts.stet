// Accounts and logging in. Nobody signs up by themselves, since any account can take up benches and
// see who is in the laboratory.
import error
import json { Json }
import server/account
import server/http { Anyone, NoLimit, Request, Response, SignedIn, Staff }
import server/members
import server/verbs { Verbs }
import ./state { database, officer_role }

pub fn add_routes(edit router: http.Router<Text>) {
  router.write("POST /logout", log_out)
  router.write("DELETE /accounts/:name", close_account)

  // These hash a password, so they get a longer time limit.
  router.with(members.slow, group => {
    group.write("POST /login", log_in)
    group.write("POST /password", change_password)
    group.write("PUT /accounts/:name", open_account)
  })
}

// server/members limits the rate of logins itself.
fn log_in(_: Anyone<NoLimit>, request: Request) -> Response {
  members.log_in_by_name(request, database)
}

fn log_out(caller: SignedIn<Text>, request: Request) -> Response {
  members.log_out(request, caller, database)
}

data PasswordChange is Json { old_password: account.Password, new_password: account.Password }

fn change_password(caller: SignedIn<Text>, request: Request, change: PasswordChange) -> Response {
  members.new_password(
    request,
    caller,
    change.old_password,
    change.new_password,
    database,
    (_, member) => member.to_response(),
  )
}

data FirstPassword is Json { password: Text }

// Adds a researcher's account. If it exists, this resets its password and reopens it.
fn open_account(
  officer: Staff<Text>,
  request: Request,
  name: Str,
  first: FirstPassword,
) -> Response {
  password = members.hash_password(first.password, database)
  database.write(request, officer, (_, tx) => {
    if tx.members.any_by_name(name) is some(member) {
      members.set_password(edit tx, member.id, password, members.as_staff(officer), database)
      members.enable(edit tx, member.id, members.as_staff(officer), database)
    } else {
      _ = members.add_account(edit tx, name, password, database)
    }

    http.empty(204)
  })
}

// The account's bookings stand, since other people may be on them.
fn close_account(officer: Staff<Text>, request: Request, name: Str) -> Response {
  database.write(request, officer, (_, tx) => {
    member = error.found(tx.members.any_by_name(name))

    // `as_staff` refuses to touch an officer's account, so another's becomes a researcher's first,
    // for good. The store checks the caller again in this change, so they're an officer who stays.
    if member.role >= officer_role and member.id != tx.user_id {
      members.set_role(edit tx, member.id, 0, members.allowed_by_app(), database)
    }

    members.disable(edit tx, member.id, members.as_staff(officer), database)
    http.empty(204)
  })
}
