import calls { Edit, Seen }
import server/access_test { Customer }
import server/scenarios { anonymous }
import server/two_worlds
import ../share/depths { Depth }
import ./account { joined, signed_in }
import ./lab { Finding }
import ./main { play }
import ./people { invited }
import ./teams { new_team }
import ./wells { Details, Outline, epochs, member_of, new_well, specialist }
import ./samples
import ./orders

// This fails if a team can see or change what's another's, or use what's only for staff. It finds
// each export by itself.
test "each route keeps teams apart" with scenarios {
  set_time_limit(5m)
  access_test.run(play, set_up_team, [
    :shared("/_calls/account/join"),
    :shared("/_calls/reset/*"),
  ])
}

// The test above lets a `:shared` route send anything. This one plays a scene twice, changing only
// a secret, and fails if any route then sends an outsider something different. Copy it for each
// thing that your app hides, such as a private title or a bid.
test "only staff can tell what a member's email address is" with scenarios {
  set_time_limit(5m)
  two_worlds.run(play, worlds => {
    (admin, (bo, _)) = (signed_in("admin"), invited("bo"))
    _ = worlds.secretly_either(
      owner: admin,
      outsiders: [bo, anonymous()],
      () => admin.post_call(Server.people.invite("Ann", "ann@example.com", :member)),
      () => admin.post_call(Server.people.invite("Ann", "amy@example.com", :member)),
    )
  })
}

// List what a lower role may use after `except`, so that a route that's added later is refused too.
const only_for_admins = """
  /_calls/people/* /_calls/teams/* except /_calls/people/list /_calls/people/invite
  /_calls/people/withdraw /_calls/people/set_disabled /_calls/teams/list /_calls/teams/mine
  """

// This is called for each of two teams, on one server.
fn set_up_team(name: Str) -> Customer {
  (admin, signed_out, team_id) = (signed_in("admin"), joined("old-{name}"), new_team(name, 9))
  expect signed_out.post("/_calls/sign_out", "").status() == 204
  (member, sam) = (member_of(team_id, name), specialist("lab-{name}"))
  (leaver, leaver_id) = invited("left-{name}", :member, team_id)
  well = new_well(member, "{name}-1")
  for spare in ["{name}-2", "{name}-3"] {
    id = member.send(Server.wells.add(Details { name: spare, ages: epochs }, :feet))
    outline = Outline { id, name: spare, sample_count: 0 }
    if spare == "{name}-3" { member.send(Server.wells.delete(Seen.of(outline))) }
  }

  _ = member.send(Server.samples.add(well, [1, 2, 3, 4, 5]))
  for depth in [1, 2, 5] {
    member.send(Server.orders.place(well, Depth.units(depth * 100)))
  }

  sam.send(Server.lab.report(well, 1, Seen.of(0), Finding { age: "Miocene", note: "{name} forms" }))
  sam.send(Server.lab.report(well, 5, Seen.of(0), Finding { age: "Eocene" }))
  suggestion = member.send(Server.wells.one(well)).survey.boundaries[0].suggestion else never
  member.send(Server.orders.follow(well, suggestion))

  Customer {
    people: [member],
    staff: [copy admin, copy sam],  // They may see every team's data.
    staff_only: [
      "/_calls/lab/*", "/_calls/people/*", "/_calls/teams/list", "/_calls/teams/add",
      "/_calls/teams/update",
    ],
    refused: [(signed_out, "/_calls/account/my_name"), (sam, only_for_admins)],
    leavers: [(leaver, admin.new_call(Server.people.set_team(leaver_id, Edit.of(team_id, none))))],
  }
}
