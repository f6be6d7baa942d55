import calls { Edit, Seen }
import server/access_test { Customer }
import server/scenarios { TestClient, anonymous }
import server/two_worlds
import ./cast { id_of, invited, signed_in }
import ./handover
import ./loose_end { Details }
import ./main { play }
import ./people
import ./scenes {
  acceptance, decision, hand_over, on_desk, retime, shift_now, take_name, titled, write,
}
import ./times { Times }
import ./writing

with scenarios

// The whole team shares the desk, so this is about roles and people who have left. It finds each
// export by itself, including any that's added later.
test "each route refuses a role that's too low, and anyone who has left" {
  set_time_limit(5m)
  access_test.run(play_with_open_desk, set_up_users, [:shared("/*")])
}

fn play_with_open_desk(scene: fn()) {
  play(() => {
    signed_in("admin").send(Server.handover.open_desk())
    scene()
  })
}

// The next two play a scene twice, changing only a secret, and fail if any route then sends an
// outsider something different.
test "neither a visitor nor a former worker can tell what's on the desk" {
  set_time_limit(5m)
  two_worlds.run(play, worlds => {
    (ann, bo, leaver, admin) = (on_desk("ann"), invited("bo"), invited("cy"), signed_in("admin"))
    admin.send(Server.people.set_disabled(id_of(admin, "cy"), true))
    _ = worlds.secretly_either(
      owner: ann,
      outsiders: [leaver, anonymous()],
      () => hand_over_news(ann, bo, "Okafor"),
      () => hand_over_news(ann, bo, "Haddad"),
    )
  })
}

fn hand_over_news(from: TestClient, to: TestClient, guest: Str) -> scenarios.Reply {
  write(from, "Refund {guest}")
  hand_over(from, to, "{guest} is upset")
  to.post_call(Server.writing.add(2, Details { title: "Ring {guest}" }))
}

test "only a supervisor can tell what a worker's email address is" {
  set_time_limit(5m)
  two_worlds.run(play, worlds => {
    (admin, bo) = (signed_in("admin"), on_desk("bo"))
    _ = worlds.secretly_either(
      owner: admin,
      outsiders: [bo, anonymous()],
      () => admin.post_call(Server.people.invite("Ann", "ann@example.com", :worker)),
      () => admin.post_call(Server.people.invite("Ann", "amy@example.com", :worker)),
    )

    use_every_route(bo, admin, "Safe")
  })
}

// What a lower role may use follows `except`, so a route that's added later has to refuse it too.
const only_for_admins = """
  /_calls/people/* except /_calls/people/list /_calls/people/invite /_calls/people/withdraw
  /_calls/people/set_disabled /_calls/people/change_name
  """

const only_for_the_team = """
  /_calls/* except /_calls/account/join /_calls/account/sign_in /_calls/reset/* /_calls/session
  /_calls/sign_out
  """

// This is called for each of two users, on one server.
fn set_up_users(name: Str) -> Customer {
  (worker, signed_out, admin) = (invited(name), invited("old-{name}"), signed_in("admin"))
  expect signed_out.post("/_calls/sign_out", "").status() == 204
  (supervisor, leaver) = (invited("boss-{name}", :supervisor), invited("left-{name}", :supervisor))
  admin.send(Server.people.set_disabled(id_of(admin, "left-{name}"), true))

  supervisor.send(Server.handover.step_in(shift_now(admin)))
  worker.send(acceptance(worker))
  use_every_route(worker, supervisor, "Safe for {name}")
  Customer {
    people: [worker],
    staff: [copy admin, copy supervisor],
    staff_only: ["/_calls/people/*"],
    refused: [
      (signed_out, only_for_the_team),
      (leaver, only_for_the_team),
      (supervisor, only_for_admins),
    ],
  }
}

// The tests above copy these calls, since they couldn't guess arguments that work. The worker has
// the desk before and after.
fn use_every_route(worker: TestClient, supervisor: TestClient, title: Str) {
  take_name(worker, title)
  junior = supervisor.send(Server.people.list()).first_where(it => it.may_change)
    else panic("there's a worker")
  _ = supervisor.send(Server.people.change_name(junior.id, Edit.of(junior.name, junior.name)))

  details = Details { title }
  slip = worker.send(Server.writing.add(shift_now(worker), details))
  _ = worker.send(Server.writing.reword(slip, Edit.of(titled(title), titled(title))))
  worker.send(Server.writing.delete(slip, Seen.of(titled(title))))

  number = worker.send(Server.writing.add(shift_now(worker), details))
  supervisor.send(Server.handover.step_in(shift_now(worker)))
  worker.send(Server.handover.withdraw(shift_now(worker)))
  hand_over(worker, supervisor)
  hand_over(supervisor, worker)
  retime(supervisor, number, Times { due_by: Clock.now().round_down(24h) + 240h }, reason: title)
  supervisor.send(decision(supervisor, number, :taken_off, title))
}
