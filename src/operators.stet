// Operators' accounts. The admin, who comes from the settings, adds the others.
import json { Json }
import server/account { Password }
import server/http { Anyone, NoLimit, Request, Response, Staff }
import server/members
import server/verbs { Verbs }
import ./access { Operator }
import ./database { accounts }

pub fn add_routes(edit router: http.Router<Text>) {
  router.with(members.slow, group => {
    group.write("POST /operators", add_operator)
    group.write("POST /login", log_in)
    group.write("POST /password", change_password)
  })

  router.write("POST /logout", log_out)
}

fn add_operator(_: Staff<Text>, request: Request) -> Response {
  members.sign_up(request, members.login_in(request, "name"), accounts, (_, added) => {
    added.to_member().to_response(201)
  })
}

// The library slows down whoever guesses at a password.
fn log_in(_: Anyone<NoLimit>, request: Request) -> Response {
  members.log_in_by_name(request, accounts)
}

data PasswordChange is Json { password: Password, new_password: Password }

// This ends all of the operator's sessions, and replies with the token of a new one.
fn change_password(operator: Operator, request: Request, change: PasswordChange) -> Response {
  members.new_password(
    request,
    operator,
    change.password,
    change.new_password,
    accounts,
    (_, member) => { member.to_response() },
  )
}

fn log_out(operator: Operator, request: Request) -> Response {
  members.log_out(request, operator, accounts)
}
