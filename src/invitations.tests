// What becomes of the invitations that someone has sent, once they're disabled or demoted.
import server/scenarios { anonymous }
import ./account { signed_in }
import ./main { play }
import ./people { invited, pending_from }
import ./reset

with scenarios

fn accept(code: Str) {
  anonymous().send(Server.reset.set_password(code, "a-password"))
}

test "a former manager can't come back by a link that they sent to a second address" {
  play(() => {
    (admin, (max, max_id)) = (signed_in("admin"), invited("max", :admin))
    (_, code) = pending_from(max, "max-again", :admin)
    ousting = each(Server.people.set_disabled(max_id, true), Server.people.set_role(max_id, :staff))
    expect admin.post_call(ousting).status() == 200
    expect accept(code) fails _
  })
}
