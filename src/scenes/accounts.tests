// Accounts, and giving and revoking their tokens.
import json
import keys
import sql
import tasks
import server/db { Schema }
import server/scenarios { TestClient, anonymous, start }
import server/test_db
import /src/database
import /src/main
import ./support/service {
  add_account, add_account_without_token, admin, admin_token, get_statuses, give_token, have_tokens,
  migrations_before, test_keys, try_sql, with_server, with_token,
}

with scenarios, Keys, keys.KeyChecks = test_keys()

test "only an admin hands out tokens, and a new token ends the last one" {
  with_server(() => {
    ann = add_account("ann", :breeder)
    expect ann.post("/tulips", `{"name":"Negrita"}`).status() == 201
    expect anonymous().post("/tulips", `{"name":"Apeldoorn"}`).status() == 401
    expect ann.post("/accounts/2/token", "").status() == 403
    expect admin().post("/accounts/2/token", "").status() == 201
    expect ann.post("/tulips", `{"name":"Apeldoorn"}`).status() == 401
  })
}

test "an admin finds someone who has left, and shuts them out" {
  with_server(() => {
    ann = add_account("ann")
    listed = admin().get("/accounts")
    expect listed.json_at("items.1")
      == `{"id":2,"name":"ann","role":"field_staff","has_token":true}`
    expect admin().delete("/accounts/2/token").status() == 204
    expect ann.get("/tulips").status() == 401
  })
}

test "replacing or revoking a token leaves the others alone, and never shuts the admin out" {
  with_server(() => {
    (ann, bo) = (add_account("ann"), add_account("bo"))
    expect admin().post("/accounts/2/token", "").status() == 201
    expect admin().delete("/accounts/2/token").status() == 204
    expect admin().delete("/accounts/1/token").status() == 409
    expect get_statuses([ann, bo, admin()], "/tulips") == [401, 200, 200]
  })
}

// ## The list of accounts

test "the list always says that account 1 has a token" {
  with_server(() => {
    expect admin().delete("/accounts/1/token").status() == 409
    expect admin().get("/accounts").json_at("items")
      == `[{"id":1,"name":"admin","role":"admin","has_token":true}]`
  })
}

test "the list follows a token as it's given, replaced and revoked" {
  with_server(() => {
    expect add_account_without_token("bea", :breeder) == 2
    expect have_tokens(admin()) == [true, false]

    first = give_token(admin(), 2)
    expect have_tokens(admin()) == [true, true]

    second = give_token(admin(), 2)
    expect have_tokens(admin()) == [true, true]
    expect get_statuses([first, second], "/tulips") == [401, 200]

    for _ in 0..2 {
      expect admin().delete("/accounts/2/token").status() == 204
      expect have_tokens(admin()) == [true, false]
      expect get_statuses([first, second], "/tulips") == [401, 401]
    }
  })
}

test "the list is true after an admin asks for tokens at the moment that they're shut out" {
  with_server(() => {
    ann = add_account("ann", :admin)
    expect add_account_without_token("cy", :admin) == 3
    (revoked, asked) = simulate(
      only: [],
      () => tasks.all(
        () => admin().delete("/accounts/2/token"),
        () => tasks.map_index(3, i => ann.post("/accounts/{i + 1}/token", "")),
      ),
    )

    expect revoked.status() == 204
    gets_in = asked.map(reply => {
      reply.status() == 201
        and with_token("ann", reply.text_at("token")).get("/tulips").status() != 401
    })

    expect not gets_in[0] and not gets_in[1]
    expect have_tokens(admin()) == [true, false, gets_in[2]]
  })
}

// ## Account 1

fn restart_with_admin_token(token: Str) {
  Keys.put("ADMIN_TOKEN", token)
  start([])
}

test "changing ADMIN_TOKEN ends the last one, and no other account's token" {
  with_server(() => {
    ann = add_account("ann")
    next = "the admin's next token"
    restart_with_admin_token(next)
    clients = [admin(), with_token("next admin", next), ann]
    expect get_statuses(clients, "/tulips") == [401, 200, 200]
  })
}

test "an admin who has left can't keep a token for account 1, since no route changes its token" {
  with_server(() => {
    admins = [add_account("ann", :admin), admin()]
    before = test_db.rows("select a::text from account a order by id")
    method = each("POST", "DELETE")
    for client in admins {
      refused = client.call(method, "/accounts/1/token", "")
      expect refused.status() == 409
      expect refused.text_at("error") == "this account's token is changed by changing ADMIN_TOKEN"
      expect json.parse(refused.body).at("token").opt_text() is none
    }

    expect test_db.rows("select a::text from account a order by id") == before
    expect get_statuses(admins, "/accounts") == [200, 200]
  })
}

test "only an admin is told about account 1's token, and an unknown account isn't found" {
  with_server(() => {
    method = each("POST", "DELETE")
    clients = [add_account("ann"), add_account("bea", :breeder), anonymous()]
    expect clients.map(client => client.call(method, "/accounts/1/token", "").status())
      == [403, 403, 401]
    expect admin().call(method, "/accounts/99/token", "").status() == 404
  })
}

test "the database itself refuses a token for account 1" {
  with_server(() => {
    expect try_sql("update account set token_hash = sha256('kept') where id = 1") != "saved"
    _ = add_account("ann")
    expect try_sql("update account set token_hash = sha256('kept') where id = 2") == "saved"
  })
}

test "a token that an older build stored for account 1 ends, and the others go on working" {
  older = migrations_before("constraint no_stored_token_for_admin")
  rows: sql.Sql = """
    update account set token_hash = sha256('kept') where id = 1;
    insert into account (name, role, token_hash)
    values ('ann', 'admin', sha256('for ann')), ('bo', 'breeder', null)
    """

  test_db.run(main.main, older, inserts: [rows], () => {
    kept = with_token("leaver", "kept")
    expect kept.get("/accounts").status() == 401
    expect kept.post("/tulips", `{"name":"Negrita"}`).status() == 401
    expect admin().get("/tulips").int_at("items.size") == 0
    expect with_token("ann", "for ann").get("/accounts").status() == 200
    expect have_tokens(admin()) == [true, true, false]
  })
}

// ## Revoking every token

test "README.md's steps for an admin who leaves end every token that they knew" {
  with_server(() => {
    (ann, _) = (add_account("ann", :admin), add_account("bo"))
    expect ann.post("/accounts", `{"name":"admin","role":"admin"}`).int_at("id") == 4
    made = [3, 4].map(id => give_token(ann, id))

    next = "the admin's next token"
    restart_with_admin_token(next)
    first_admin = with_token("next admin", next)
    expect first_admin.delete("/tokens").status() == 204
    expect have_tokens(first_admin) == [true, false, false, false]
    bo = give_token(first_admin, 3)
    expect bo.get("/tulips").status() == 200
    for known in made + [ann, admin()] { expect known.get("/tulips").status() == 401 }
  })
}

// The list of accounts has two pages. Account 3 is a breeder, and the others are admins.
fn with_504_accounts(scene: fn()) {
  rows: sql.Sql = """
    insert into account (name, role)
    select n, case when n = 3 then 'breeder' else 'admin' end from generate_series(2, 504) n
    """

  test_db.run(main.main, database.Migrations.steps, inserts: [rows], scene)
}

test "account 1 alone can revoke every token at once, which keeps the accounts" {
  with_504_accounts(() => {
    holders = [3, 4, 504].map(id => give_token(admin(), id))
    expect holders.map(client => client.delete("/tokens").status()) == [403, 403, 403]
    expect anonymous().delete("/tokens").status() == 401
    expect get_statuses(holders, "/tulips") == [200, 200, 200]

    for _ in 0..2 {
      expect admin().delete("/tokens").status() == 204
      expect get_statuses(holders, "/tulips") == [401, 401, 401]
      expect holders.map(client => client.delete("/tokens").status()) == [401, 401, 401]
      expect have_tokens(admin()) == List.filled_by(504, at => at == 0)
    }

    expect give_token(admin(), 3).get("/tulips").status() == 200
    expect holders[0].get("/tulips").status() == 401
  })
}

// Makes a token for another account, switches to it and revokes the last one, until that's refused.
// Returns every token that was sent to the leaver.
fn move_token(first: TestClient, accounts: [Int]) -> List<TestClient> {
  var held: List<TestClient> = [first]
  for at in 1..accounts.size {
    made = held[at - 1].post("/accounts/{accounts[at]}/token", "")
    if made.status() != 201 { break }
    held.push(with_token("leaver", made.text_at("token")))
    _ = held[at].delete("/accounts/{accounts[at - 1]}/token")
  }

  held
}

test "a leaver who keeps moving their token has none once every token is revoked" {
  set_time_limit(2m)
  with_504_accounts(() => {
    first = give_token(admin(), 504)
    head_start = each(0..4)
    (revoked, held) = simulate(
      only: [],
      () => tasks.all(
        () => {
          for _ in 0..head_start { _ = admin().get("/tulips") }
          admin().delete("/tokens")
        },
        () => move_token(first, [504, 4, 504, 4]),
      ),
    )

    expect revoked.status() == 204
    for client in held { expect client.get("/tulips").status() == 401 }
    expect have_tokens(admin()) == List.filled_by(504, at => at == 0)
  })
}

// ## Tokens against a plain list
// The list has every token that there has ever been, since anyone may have kept one.

data KeptToken { text: Text, account: Int, is_current: Bool = true }

// Accounts 1 and 2 are admins, and 3 is a breeder.
type AccountId = Int where 1 <= it <= 3

type TokenStep =
  | give(caller: AccountId, account: AccountId)
  | revoke(caller: AccountId, account: AccountId)
  | revoke_all(caller: AccountId)
  | change_admin_token

type TokenSteps = List<TokenStep> where it.size <= 10

fn KeptToken.client(self) -> TestClient { with_token("account {@account}", @text) }

// What an admin's route should answer this token, if it answers an admin with `status`.
fn KeptToken.expected(self, status: Int) -> Int {
  if not @is_current { 401 } else if @account == 3 { 403 } else { status }
}

fn end_tokens(edit tokens: List<KeptToken>, account: Int) {
  for edit token in tokens {
    if token.account == account { token.is_current = false }
  }
}

fn add_token(edit tokens: List<KeptToken>, account: Int, text: Str) {
  end_tokens(edit tokens, account)
  tokens.push(KeptToken { text, account })
}

// A caller sends the last token that they were given, even if it has ended.
fn take_step(edit tokens: List<KeptToken>, step: TokenStep) {
  match step {
    :give(caller, account) => {
      sent = tokens.last_where(token => token.account == caller) else return
      reply = sent.client().post("/accounts/{account}/token", "")
      expect reply.status() == sent.expected(if account == 1 { 409 } else { 201 })
      if reply.status() == 201 { add_token(edit tokens, account, reply.text_at("token")) }
    }
    :revoke(caller, account) => {
      sent = tokens.last_where(token => token.account == caller) else return
      reply = sent.client().delete("/accounts/{account}/token")
      expect reply.status() == sent.expected(if account == 1 { 409 } else { 204 })
      if reply.status() == 204 { end_tokens(edit tokens, account) }
    }
    :revoke_all(caller) => {
      sent = tokens.last_where(token => token.account == caller) else return
      reply = sent.client().delete("/tokens")
      expect reply.status() == sent.expected(if caller == 1 { 204 } else { 403 })
      if reply.status() == 204 {
        for account in [2, 3] { end_tokens(edit tokens, account) }
      }
    }
    :change_admin_token => {
      text = "{admin_token}, number {tokens.size}"
      restart_with_admin_token(text)
      add_token(edit tokens, 1, text)
    }
  }
}

test "whatever the admins do, only current tokens sign in, as the list says" (steps: TokenSteps) {
  set_time_limit(2m)
  with_server(() => {
    expect add_account_without_token("ann", :admin) == 2
    expect add_account_without_token("bo", :breeder) == 3
    var tokens: List<KeptToken> = [KeptToken { text: admin_token, account: 1 }]
    take_step(edit tokens, :give(caller: 1, account: 2))
    for step in steps {
      take_step(edit tokens, step)
      for token in tokens {
        expect token.client().get("/accounts").status() == token.expected(200)
      }

      current = tokens.filter(token => token.is_current)
      first_admin =
        current.first_where(token => token.account == 1) else panic("ADMIN_TOKEN is set")
      expect have_tokens(first_admin.client())
        == [1, 2, 3].map(id => current.any(token => token.account == id))
    }
  })
}
