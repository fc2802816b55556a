// Engineers' accounts. What disabling does to a rerun is in carried_approvals.tests.
import json
import tasks
import server/scenarios { anonymous, as_user, kill, start }
import /src/database
import ./helpers/engineers {
  Account, accounts_page, add_account, admin_of, disable, enable, engineer, id_of, log_in,
  signed_in,
}
import ./helpers/requests { approve, on_call, run_again }
import ./helpers/samples { fails_times }
import ./helpers/setup { go_down_for, with_server }
import ./helpers/stories { give_up_before_gates }
import ./helpers/views { reaches, steps_reach }

with database

// ## Adding engineers, and logging in

test "the first admin logs in, but only with their password" {
  with_server(() => {
    expect log_in("root", "a guess at it").status() == 401
    expect not log_in("root", "a long phrase of root").text_at("token").is_empty()
  })
}

test "only an admin adds an engineer" {
  with_server(() => {
    ann = engineer("ann")
    expect add_account(ann, "puppet").status() == 403
    expect add_account(anonymous(), "puppet").status() == 401
    expect add_account(signed_in("root"), "ann").status() == 409
  })
}

test "an engineer replaces the password that the admin gave them, and logs out" {
  with_server(() => {
    change = `{"old_password":"a long phrase of ann","password":"known to her alone"}`
    expect engineer("ann").post("/password", change).status() == 200
    expect log_in("ann", "a long phrase of ann").status() == 401

    ann = as_user("ann").with_login(log_in("ann", "known to her alone"))
    expect ann.post("/logout", "").status() == 204
    expect ann.post("/logout", "").status() == 401
  })
}

// ## The list of accounts

test "a new server lists just its admin" {
  with_server(() => {
    id = log_in("root", "a long phrase of root").text_at("id")
    only_root = Account { id, name: "root", role: 1, disabled: false }
    expect signed_in("root").get("/engineers").body == "\{\"items\":[{json.encode(only_root)}]}"
  })
}

test "accounts are listed in the order that they were added, as adding them showed them" {
  with_server(() => {
    root = signed_in("root")
    added = ["zoe", "ann", "Bo Li"].map(name => {
      Account { id: add_account(root, name).text_at("id"), name, role: 0, disabled: false }
    })

    page = accounts_page(root)
    expect page.names() == ["root", "zoe", "ann", "Bo Li"] and page.items[1..] == added
  })
}

test "only an admin sees the list" {
  with_server(() => {
    path = each("/engineers", "/engineers?after=junk")
    expect engineer("ann").get(path).status() == 403
    expect anonymous().get(path).status() == 401
  })
}

test "neither a name that's taken nor a restart changes the list" {
  with_server(() => {
    root = admin_of(["zoe", "ann", "Bo Li"])
    disable(root, "ann")
    page = accounts_page(root)
    expect add_account(root, "ANN").status() == 409
    expect accounts_page(root) == page

    go_down_for(0s)
    expect accounts_page(root) == page
  })
}

test "the list comes in pages of 100, with a next only if there are more" {
  set_time_limit(2m)
  with_server(() => {
    root = admin_of(["zoe", "ann", "Bo Li"])
    var names: List<Text> = ["root", "zoe", "ann", "Bo Li"]
    for i in 1..=150 {
      expect add_account(root, "e{i}").status() == 201
      names.push("e{i}")
      if names.size is 100 | 101 {
        expect (accounts_page(root).next is none) == (names.size == 100)
      }
    }

    first = accounts_page(root)
    expect first.names() == names[..100] and first.items[99].name == "e96"
    second = accounts_page(root, "?after={first.next else panic("there are more")}")
    expect second.names() == names[100..] and second.items.size == 54 and second.next is none
  })
}

test "the list of accounts takes and rejects the same queries as the list of hosts" {
  with_server(() => {
    root = admin_of(["ann"])
    for (query, status) in [
      ("after=junk", 400),
      ("after=root", 400),
      ("after=m{"0".repeat(32)}", 400),
      ("after=%00", 400),
      ("after=%ff", 400),
      ("after=", 200),
      ("limit=0", 400),
      ("limit=100", 200),
      ("limit=101", 400),
    ] {
      for list in ["/engineers", "/hosts"] { expect root.get("{list}?{query}").status() == status }
    }

    expect accounts_page(root, "?limit=1").names() == ["root"]
  })
}

test "accounts that are added or disabled while the list is read don't push another off it" {
  with_server(() => {
    root = admin_of(["zoe", "ann"])
    zoe = accounts_page(root).items[1].id
    first = accounts_page(root, "?limit=2")
    rest = "?after={first.next else panic("there are more")}"
    (_, _, during) = simulate(only: [], () => {
      tasks.all(
        () => tasks.map(["al", "bo"], name => add_account(root, name).status()),
        () => root.post("/engineers/{zoe}/disable", "").status(),
        () => accounts_page(root, rest).names(),
      )
    })

    expect during.first() == "ann"
    expect accounts_page(root).items[1].disabled
    expect accounts_page(root, rest).names().sorted() == ["al", "ann", "bo"]
  })
}

// ## Disabling and enabling

test "an engineer whom an admin disables is shut out" {
  with_server(() => {
    id = add_account(signed_in("root"), "ann").text_at("id")
    ann = signed_in("ann")
    expect engineer("bo").post("/engineers/{id}/disable", "").status() == 403
    expect signed_in("root").post("/engineers/{id}/disable", "").status() == 204
    expect ann.post("/logout", "").status() == 401
    expect log_in("ann", "a long phrase of ann").status() == 403
  })
}

// The library takes a name with an @ for an unconfirmed address, which its search by name skips.
test "an admin finds an engineer by their name, and shuts out just them" {
  with_server(() => {
    name = each("ann", "Ann Ünal", "ann@example.com")
    root = admin_of(["zoe", name, "Bo Li"])
    leaver = signed_in(name)
    expect leaver.get("/runs").status() == 200

    var page = accounts_page(root)
    disable(root, name)
    expect leaver.get("/runs").status() == 401

    page.items[2].disabled = true
    expect accounts_page(root) == page
  })
}

test "an admin enables an engineer, who logs in afresh and approves the gate that waited" {
  with_server(() => {
    (ann, bo, cy) = (on_call(fails_times(:drain, 3)), engineer("bo"), engineer("cy"))
    (root, first) = (signed_in("root"), give_up_before_gates(ann, bo, cy))
    listed = accounts_page(root)
    disable(root, "bo")
    second = run_again(ann, first)

    path = "/engineers/{id_of(root, "bo")}/enable"
    expect ann.post(path, "").status() == 403 and anonymous().post(path, "").status() == 401
    expect log_in("bo", "a long phrase of bo").status() == 403
    for unknown in ["bo", "m{"0".repeat(32)}"] {
      expect root.post("/engineers/{unknown}/enable", "").status() == 404
    }

    for _ in 0..2 { expect root.post(path, "").status() == 204 }
    expect accounts_page(root) == listed and bo.get("/runs").status() == 401

    back = signed_in("bo")
    expect steps_reach(ann, second, "completed awaiting_approval completed")
    expect approve(back, second, "a").status() == 204 and reaches(ann, second, "succeeded")
  })
}

test "only an account that exists is disabled, and one enabling undoes two disablings" {
  with_server(() => {
    root = admin_of(["bo"])
    expect root.post("/engineers/m{"0".repeat(32)}/disable", "").status() == 404
    for _ in 0..2 { disable(root, "bo") }
    expect log_in("bo", "a long phrase of bo").status() == 403
    enable(root, "bo")
    expect log_in("bo", "a long phrase of bo").status() == 200
  })
}

test "enabling an account that isn't disabled changes nothing, even if it's an admin's" {
  with_server(() => {
    (ann, root) = (engineer("ann"), signed_in("root"))
    listed = accounts_page(root)
    enable(root, each("ann", "root"))
    expect accounts_page(root) == listed and ann.get("/runs").status() == 200
  })
}

// ## When someone knew an admin's password

test "an admin can't be disabled, by themselves or by another admin" {
  with_server(() => {
    kill()
    start(["ADMIN_NAME=deputy", "ADMIN_PASSWORD=a long phrase of deputy"])
    root = signed_in("root")
    page = accounts_page(root)
    expect page.names() == ["root", "deputy"]
    for admin in page.items {
      expect admin.role == 1 and root.post("/engineers/{admin.id}/disable", "").status() == 403
    }

    expect accounts_page(signed_in("deputy")) == page
  })
}

test "changing an admin's password ends their other sessions, and a restart doesn't undo it" {
  with_server(() => {
    (first, second) = (signed_in("root"), signed_in("root"))
    expect second.get("/engineers").status() == 200

    change = `{"old_password":"a long phrase of root","password":"known to those who stay"}`
    renewed = as_user("root").with_login(first.post("/password", change))
    expect second.get("/engineers").status() == 401
    expect renewed.get("/engineers").status() == 200

    // ADMIN_PASSWORD is still the old one.
    go_down_for(0s)
    expect log_in("root", "a long phrase of root").status() == 401
    expect log_in("root", "known to those who stay").status() == 200
  })
}
