import calls { Edit }
import server/scenarios
import ./account { joined }
import ./claims { ClaimDetails }
import ./classroom { accept, classroom, hand_in, own_claim, send_back, withdraw }
import ./main { play }
import ./people { invited }

with scenarios

test "only the instructor who taught a session decides its claims" {
  play(() => {
    (room, ann, (una, _)) = (classroom(), joined("ann"), invited("una", :instructor))
    hand_in(ann, room.held)
    for other in [copy una, copy room.office, copy ann] {
      expect accept(other, ann, room.held) fails e and e.kind is :forbidden
      expect send_back(other, ann, room.held, "No") fails e and e.kind is :forbidden
      all_of_them = Seen.of(ann.send(Server.claims.mine()))
      expect other.send(Server.reviews.accept_all(all_of_them)) fails e and e.kind is :forbidden
    }

    expect accept(una, ann, room.held) fails e
      and e.message == "Only the instructor who taught a session can decide its claims."
    expect una.send(Server.reviews.inbox()).is_empty()
    expect not una.send(Server.reviews.register(room.held)).may_decide

    accept(room.ivo, ann, room.held)
    expect own_claim(ann, room.held).verdict is :accepted
    expect room.ivo.send(Server.reviews.inbox()).is_empty()
  })
}

test "an accepted claim is fixed until it's returned, and then goes back to waiting" {
  play(() => {
    (room, ann) = (classroom(), joined("ann"))
    hand_in(ann, room.held, 30)
    accept(room.ivo, ann, room.held)
    fewer = Edit.of(own_claim(ann, room.held).details, ClaimDetails { missed: 0, note: "" })
    expect ann.send(Server.claims.change(room.held, fewer)) fails e
      and e.message.starts_with("That claim has been accepted.")
    expect withdraw(ann, room.held) fails e
      and e.message.starts_with("That claim has been accepted.")

    send_back(room.ivo, ann, room.held, "I mixed you up")
    expect own_claim(ann, room.held).verdict == :returned("I mixed you up")
    _ = ann.send(Server.claims.change(room.held, fewer))
    expect own_claim(ann, room.held).verdict is :waiting
  })
}

test "an instructor never accepts minutes that they weren't shown" {
  play(() => {
    (room, ann, bo) = (classroom(), joined("ann"), joined("bo"))
    hand_in(ann, room.held)
    hand_in(bo, room.held, 40)
    on_screen = copy room.ivo.send(Server.reviews.inbox())[0].claims
    fewer = Edit.of(on_screen[1].details, ClaimDetails { missed: 0, note: "" })
    _ = bo.send(Server.claims.change(room.held, fewer))
    expect room.ivo.send(Server.reviews.accept(Seen.of(on_screen[1]))) fails e
      and e.code == "changed_elsewhere"
    expect room.ivo.send(Server.reviews.accept_all(Seen.of(on_screen))) fails e
      and e.code == "changed_elsewhere"
    expect own_claim(ann, room.held).verdict is :waiting

    withdraw(ann, room.held)
    expect room.ivo.send(Server.reviews.accept(Seen.of(on_screen[0]))) fails e
      and e.message == "That claim has been withdrawn."
  })
}

test "an instructor who becomes a student can't claim or decide what they taught" {
  play(() => {
    (room, ann) = (classroom(), joined("ann"))
    hand_in(ann, room.held)
    room.office.send(Server.people.set_role(room.ivo_id, :student))
    expect hand_in(room.ivo, room.held) fails e and e.message == "You taught that session."
    expect accept(room.ivo, ann, room.held) fails e and e.kind is :forbidden
  })
}
