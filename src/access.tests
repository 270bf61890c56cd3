import calls { Edit, Seen }
import server/access_test { Customer }
import server/request_search
import server/scenarios { TestClient, anonymous }
import server/two_worlds
import ../share/item { Details }
import ./account { joined, signed_in }
import ./checks { first_day, go_to, top_three }
import ./drill { Prompt, prompt_of, type_codes }
import ./main { play }
import ./people { id_of, invited }
import ./produce { change_item, item_named, open_store }

// This fails if a user can see or change what's another's, or use what's only for staff. It finds
// each export by itself. What the app is meant to share is listed here.
test "each route keeps users apart" with scenarios {
  set_time_limit(5m)
  access_test.run(play_in_open_store, set_up_users, [
    :shared("/_calls/account/join"),
    :shared("/_calls/reset/*"),
    :shared("/_calls/produce/list"),
    :shared("/_calls/season/last_counted"),
  ])
}

test "no request breaks a rule or panics" (seed: request_search.Seed) with scenarios {
  set_time_limit(5m)
  request_search.run(play_in_open_store, seed, set_up_search)
}

// The first test lets a `:shared` route send anything. This one plays a scene twice, changing only
// a secret, and fails if any route then sends an outsider something different.
test "only supervisors can tell what a cashier's email address is" with scenarios {
  set_time_limit(5m)
  two_worlds.run(play, worlds => {
    (sue, admin, bo) = (open_store(), signed_in("admin"), joined("bo"))
    _ = worlds.secretly_either(
      owner: admin,
      outsiders: [bo, anonymous()],
      () => admin.post_call(Server.people.invite("Ann", "ann@example.com", :cashier)),
      () => admin.post_call(Server.people.invite("Ann", "amy@example.com", :cashier)),
    )
    prompt = prompt_of(bo)
    for outsider in [copy bo, anonymous()] { try_writes(outsider, sue, prompt) }
  })
}

test "a cashier can't tell whether another has practiced, or how it went" with scenarios {
  set_time_limit(5m)
  two_worlds.run(play, worlds => {
    (sue, ann, bo) = (open_store(), joined("ann"), joined("bo"))
    _ = type_codes(ann, ["4011", "4046", "4048"])
    _ = type_codes(bo, ["4046"])
    prompt = prompt_of(ann)
    _ = worlds.secretly(
      owner: ann,
      outsiders: [bo, anonymous()],
      () => ann.post_call(Server.drill.answer(prompt, "4011")),
    )
    for outsider in [copy bo, anonymous()] { try_writes(outsider, sue, prompt) }
    _ = type_codes(bo, ["4046"])
  })
}

test "a cashier can't tell whether another has passed a check" with scenarios {
  set_time_limit(5m)
  two_worlds.run(play, worlds => {
    ((sue, ann), bo) = (first_day(), joined("bo"))
    _ = type_codes(bo, top_three + top_three)
    go_to(2, "09:00")
    prompt = prompt_of(ann)
    _ = worlds.secretly(
      owner: ann,
      outsiders: [bo, anonymous()],
      () => ann.post_call(Server.drill.answer(prompt, "4011")),
    )
    for outsider in [copy bo, anonymous()] { try_writes(outsider, sue, prompt) }
  })
}

// two_worlds can't make up these calls, since their arguments have to agree with what's saved.
fn try_writes(outsider: TestClient, supervisor: TestClient, prompt: Prompt) {
  items = supervisor.send(Server.produce.list())
  (was, now) = (items[0].details(), Details { ..items[0].details(), weekly_sales: 1 })
  _ = outsider.post_call(Server.drill.answer(prompt, "4011"))
  _ = outsider.post_call(Server.produce.update(items[0].id, Edit.of(was, now)))
  _ = outsider.post_call(Server.produce.import_rows(Seen.of(items), [now]))
}

const only_for_supervisors: List<Text> = [
  "/_calls/people/*", "/_calls/produce/add", "/_calls/produce/update", "/_calls/produce/remove",
  "/_calls/produce/import_rows", "/_calls/season/counts", "/_calls/season/save", "/_calls/team/*",
]

// List what a lower role may use after `except`, so that a route that's added later is refused too.
const only_for_admins = """
  /_calls/people/* except /_calls/people/list /_calls/people/invite /_calls/people/withdraw
  /_calls/people/set_disabled
  """

// The produce list is the same for everyone, so it's entered once and not for each user.
fn play_in_open_store(scene: fn()) {
  play(() => {
    _ = open_store()
    scene()
  })
}

// This is called for each of two users, on one server. If the test can't make an export work, it
// prints a line to add here, and a release waits for that.
fn set_up_users(name: Str) -> Customer {
  (user, signed_out, admin) = (joined(name), joined("old-{name}"), signed_in("admin"))
  expect signed_out.post("/_calls/sign_out", "").status() == 204
  ((clerk, _), (leaver, leaver_id)) =
    (invited("clerk-{name}", :supervisor), invited("left-{name}", :supervisor))
  _ = type_codes(user, ["4011", "4011", "4048"])
  Customer {
    people: [user],
    staff: [copy admin, copy clerk],  // They may see every user's data.
    staff_only: only_for_supervisors,
    refused: [(signed_out, "/_calls/account/my_name"), (clerk, only_for_admins)],
    leavers: [(leaver, admin.new_call(Server.people.set_disabled(leaver_id, true)))],
  }
}

// A search seldom gets these writes to save by itself, since their arguments have to agree with
// what's saved. The list is put back as it was, so that they can be replayed in any order of users.
fn set_up_search(name: Str) -> Customer {
  customer = set_up_users(name)
  (admin, clerk) = (customer.staff[0], customer.staff[1])
  limes = item_named(clerk, "Limes").details()
  rows: List<Details> = [Details { ..limes, weekly_sales: 1 }]
  clerk.send(Server.produce.import_rows(Seen.of(clerk.send(Server.produce.list())), rows))
  change_item(clerk, "Limes", it => { it.weekly_sales = limes.weekly_sales })

  admin.send(Server.people.invite("new-{name}", "new-{name}@example.com", :supervisor))
  admin.send(Server.people.set_role(id_of(admin, "new-{name}"), :cashier))
  customer
}
