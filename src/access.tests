import calls { Edit, ExportCall, Seen }
import server/access_test { Customer }
import server/request_search
import server/scenarios { anonymous }
import server/two_worlds
import ../share/depths { Depth }
import ../share/naming { Name }
import ./account { joined, signed_in }
import ./helpers { epochs, member_of, new_team, new_well, original, specialist, viewed }
import ./lab { Finding }
import ./main { play }
import ./people { invited, pending }
import ./roles { Role }
import ./wells { Details, Outline }
import ./samples
import ./orders
import ./second_looks

// This fails if a team can see or change what's another's, or use what's only for staff. It finds
// each export by itself.
test "each route keeps teams apart" with scenarios {
  set_time_limit(5m)
  access_test.run(play, set_up_team, [
    :shared("/_calls/account/join"),
    :shared("/_calls/reset/*"),
  ])
}

// These two play a scene twice, changing only a secret, and fail if any route then sends an
// outsider something different.
test "only staff can tell what a member's email address is" with scenarios {
  set_time_limit(5m)
  two_worlds.run(play, worlds => {
    (admin, (bo, _)) = (signed_in("admin"), invited("bo", :member, new_team("Tern", 5)))
    _ = worlds.secretly_either(
      owner: admin,
      outsiders: [bo, anonymous()],
      () => admin.post_call(Server.people.invite("Ann", "ann@example.com", :member)),
      () => admin.post_call(Server.people.invite("Ann", "amy@example.com", :member)),
    )

    // The test can't make up these arguments, so Bo sends them, with a well named after each
    // address.
    well = new_well(bo, "ann@example.com")
    _ = bo.send(renaming(well, "ann@example.com", "amy@example.com"))
    _ = bo.send(Server.samples.add(well, [100]))
    bo.send(Server.orders.follow(well, original(100), :date_top))
    bo.send(Server.orders.cancel(well, original(100)))
    bo.send(deleting(well, "amy@example.com", sample_count: 1))
  })
}

// Tom's team has a well of its own. He tries to change the secret one, and to take its name.
test "another team can't tell that a well exists, or what was found in it" with scenarios {
  set_time_limit(5m)
  two_worlds.run(play, worlds => {
    (ann, tom) = (member_of(new_team("Skua", 5), "ann"), member_of(new_team("Tern", 5), "tom"))
    (sam, toms_well) = (specialist("sam"), new_well(tom, "East-2"))
    added = worlds.secretly(owner: ann, outsiders: [tom, anonymous()], () => {
      reply = ann.post_call(Server.wells.add(Details { name: "North-1", ages: epochs }, :metres))
      well = reply.text_at("")
      _ = ann.send(Server.samples.add(well, [100, 200]))
      ann.send(Server.orders.place(well, original(100)))
      sam.send(Server.lab.report(well, viewed(original(100)), Finding { age: "Eocene" }))
      _ = ann.send(Server.second_looks.ask(well, [original(100)], "Caved?"))
      _ = ann.send(Server.samples.change_depth(well, original(100), 150))
      reply
    })

    // He guesses the well's name and size both rightly and wrongly.
    secret = added.text_at("")
    for (name, sample_count) in [("North-1", 2), ("South-1", 0)] {
      expect tom.send(renaming(secret, name, "Mine")) fails e and e.kind is :not_found
      expect tom.send(deleting(secret, name, sample_count)) fails e and e.kind is :not_found
    }

    _ = tom.send(renaming(toms_well, "East-2", "North-1"))
    expect new_well(tom, "North-1") fails _

    // The secret well has an order, which mustn't stop him from deleting one of his own.
    tom.send(deleting(new_well(tom, "East-3"), "East-3", sample_count: 0))
  })
}

fn renaming(well_id: Str, name: Name, new_name: Name) -> ExportCall<Details> {
  details = Details { name, ages: epochs }
  Server.wells.update(well_id, Edit.of(details, Details { ..details, name: new_name }))
}

fn deleting(well_id: Str, name: Str, sample_count: Int) -> ExportCall<()> {
  Server.wells.delete(Seen.of(Outline { id: well_id, name, sample_count }))
}

// Thousands of generated requests, with restarts between them, never get a 500. One that broke a
// rule would, so each mutation refuses in its own words first.
test "no request breaks a rule or panics" (seed: request_search.Seed) with scenarios {
  set_time_limit(10m)
  request_search.run(play, seed, set_up_team)
}

// List what a lower role may use after `except`, so that a route that's added later is refused too.
const only_for_admins = """
  /_calls/people/* /_calls/teams/* except /_calls/people/list /_calls/people/invite
  /_calls/people/withdraw /_calls/people/set_disabled /_calls/teams/list /_calls/teams/mine
  """

// This is called for each of two teams, on one server.
fn set_up_team(name: Str) -> Customer {
  (admin, signed_out, team_id) = (signed_in("admin"), joined("old-{name}"), new_team(name, 9))
  expect signed_out.post("/_calls/sign_out", "").status() == 204
  (member, sam) = (member_of(team_id, name), specialist("lab-{name}"))
  (leaver, leaver_id) = invited("left-{name}", :member, team_id)
  well = new_well(member, "{name}-1")
  for spare in ["{name}-2", "{name}-3"] {
    id = member.send(Server.wells.add(Details { name: spare, ages: epochs }, :feet))
    outline = Outline { id, name: spare, sample_count: 0 }
    if spare == "{name}-2" { _ = member.send(renaming(id, spare, "{name}-4")) }
    if spare == "{name}-3" { member.send(Server.wells.delete(Seen.of(outline))) }
  }

  // The test takes a depth for an id, so it would see a leak if both teams listed the same one.
  listed: List<Depth> = if name == access_test.names[0] {
    [1, 2, 3, 4, 5]
  } else {
    [11, 12, 13, 14, 15]
  }

  _ = member.send(Server.samples.add(well, listed))
  (top, fourth, bottom) = (original(listed[0]), original(listed[3]), original(listed[4]))
  for at in [0, 1, 4] { member.send(Server.orders.place(well, original(listed[at]))) }

  sam.send(Server.lab.report(well, viewed(top), Finding { age: "Miocene", note: "{name} forms" }))

  sam.send(Server.lab.report(well, viewed(bottom), Finding { age: "Eocene" }))
  _ = member.send(Server.second_looks.ask(well, [top, bottom], "{name} doubts"))
  member.send(Server.second_looks.withdraw(well, bottom))
  _ = member.send(Server.second_looks.ask(well, [bottom], ""))
  sam.send(Server.lab.judge(well, viewed(top, reports: 1), :confirmed, "{name} again"))
  _ = member.send(Server.samples.change_depth(well, bottom, Depth(bottom.depth + 1)))
  suggestion = member.send(Server.wells.one(well)).survey.boundaries[0].suggestion else never
  member.send(Server.orders.follow(well, original(suggestion.depth), suggestion.aim))

  // The search repeats these on the invitation that's left open.
  ((gone_id, _), (open_id, _)) =
    (pending("gone-{name}", :member, team_id), pending("open-{name}", :member, team_id))
  admin.send(Server.people.withdraw(gone_id))
  for role in [Role.staff, :member] { _ = admin.send(Server.people.set_role(open_id, role)) }

  // Each of these answers only works once, so they come last.
  member.send(Server.orders.place(well, fourth))
  shown = member.send(Server.wells.one(well)).samples
  sam.send(Server.lab.report(well, viewed(fourth, ordered_at: shown[3].ordered?.at), Finding {
    age: "Miocene",
  }))

  sam.send(
    Server.lab.judge(
      well,
      viewed(top, reports: 2, ordered_at: shown[0].ordered?.at),
      :confirmed,
      "",
    )
  )

  Customer {
    people: [member],
    staff: [copy admin, copy sam],  // They may see every team's data.
    staff_only: [
      "/_calls/lab/*", "/_calls/people/*", "/_calls/teams/list", "/_calls/teams/add",
      "/_calls/teams/update",
    ],
    refused: [(signed_out, "/_calls/account/my_name"), (sam, only_for_admins)],
    leavers: [(leaver, admin.new_call(Server.people.set_team(leaver_id, Edit.of(team_id, none))))],
  }
}
