// Adds engineers, logs them in and shuts them out. The first admin is "root", and each password is
// "a long phrase of" and its owner's name.
import json
import server/scenarios { Reply, TestClient, anonymous, as_user }

fn credentials(name: Str, password: Str) -> Text {
  json.object().put("name", name).put("password", password).finish()
}

pub fn log_in(name: Str, password: Str) -> Reply {
  anonymous().post("/login", credentials(name, password))
}

pub fn signed_in(name: Str) -> TestClient {
  as_user(name).with_login(log_in(name, "a long phrase of {name}"))
}

pub fn add_account(by: TestClient, name: Str) -> Reply {
  by.post("/engineers", credentials(name, "a long phrase of {name}"))
}

pub fn engineer(name: Str) -> TestClient {
  expect add_account(signed_in("root"), name).status() == 201
  signed_in(name)
}

// Returns the admin, who has added these engineers in order.
pub fn admin_of(names: [Str]) -> TestClient {
  root = signed_in("root")
  for name in names { expect add_account(root, name).status() == 201 }
  root
}

// ## The list of accounts

pub data Account is json.Json { id: Text, name: Text, role: Int, disabled: Bool }
pub data AccountPage is json.Json { items: List<Account>, next: Text? }

// It fails on any field but those above, so nothing else about an account can be shown.
pub fn accounts_page(admin: TestClient, query: Str = "") -> AccountPage {
  reply = admin.get("/engineers{query}")
  expect reply.status() == 200
  json.decode_strict<AccountPage>(reply.body)
}

pub fn AccountPage.names(self) -> List<Text> { @items.map(account => account.name) }

pub fn id_of(admin: TestClient, name: Str) -> Text {
  accounts_page(admin).items.first_where(account => account.name == name)?.id
    else panic("they're listed")
}

pub fn disable(admin: TestClient, name: Str) {
  expect admin.post("/engineers/{id_of(admin, name)}/disable", "").status() == 204
}

pub fn enable(admin: TestClient, name: Str) {
  expect admin.post("/engineers/{id_of(admin, name)}/enable", "").status() == 204
}
