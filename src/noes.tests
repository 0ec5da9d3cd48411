import server/scenarios { TestClient }
import ./applicants { enter }
import ./department { Faculty, two_rivals }
import ./history { latest }
import ./main { play }
import ./offers { record, shown }
import ./pledges { pledge, pledged }
import ./suggestions { asked_for, first_move }

with scenarios

pub fn say_no(who: TestClient, to_id: Str, from_id: Str) {
  who.send(Server.noes.say(to_id, from_id))
}

fn own_no(who: TestClient, to_id: Str) -> Seen<No> {
  Seen.of(who.send(Server.noes.list(to_id)).first_where(it => it.is_own) else panic("none is said"))
}

pub fn take_back_no(who: TestClient, to_id: Str) {
  who.send(Server.noes.take_back(own_no(who, to_id)))
}

pub fn noes_to(who: TestClient, id: Str) -> List<Text> {
  who.send(Server.noes.list(id)).map(it => "{it.professor} from {it.from}")
}

test "a no leaves a pledge out of one applicant's suggestions, and doesn't stop a pledge by hand" {
  play(() => {
    Faculty { admin, ann, bob, ines, kai, .. } = two_rivals()
    old_move = first_move(ann, ines)
    say_no(ann, ines, kai)
    expect asked_for(bob, ines) == "Bob 7000 7000, Cy 3000 3000"
    expect ann.send(Server.suggestions.make_move(old_move)) fails e and e.kind is :invalid
    expect asked_for(bob, enter(admin, "Noor", [6_000, 6_000])) == "Ann 6000 6000"

    pledge(ann, kai, [])
    pledge(ann, ines, [1_000, 1_000])
    pledge(ann, kai, [9_000, 9_000])
    expect pledged(ann, ines) == [1_000, 1_000] and noes_to(bob, ines) == ["Ann from Kai"]
    expect asked_for(bob, ines) == "Bob 7000 7000, Cy 2000 2000"
    take_back_no(ann, ines)
    expect asked_for(bob, ines) == "Ann 9000 9000"
    expect latest(bob, ines, 3) == [
      "Ann took back their no to moving money here from Kai",
      "Ann set their pledge",
      "Ann said no to moving their money here from Kai",
    ]
  })
}

test "only a professor who is asked can say no, and a late call doesn't take back a later one" {
  play(() => {
    Faculty { admin, ann, bob, cy, ines, kai, .. } = two_rivals()
    expect say_no(admin, ines, kai) fails e and e.kind is :forbidden
    expect say_no(cy, ines, kai) fails e and e.kind is :invalid
    say_no(ann, ines, kai)
    expect say_no(ann, ines, kai) fails e and e.kind is :invalid

    late = Server.noes.take_back(own_no(ann, ines))
    expect bob.send(late) fails e and e.kind is :forbidden
    take_back_no(ann, ines)
    say_no(ann, ines, kai)
    expect ann.send(late) fails e and e.message == "That no is already gone."
    expect noes_to(ann, ines) == ["Ann from Kai"]
  })
}

test "a no outlasts closing either application, and goes when either is deleted" {
  play(() => {
    Faculty { admin, ann, dee, ines, kai, .. } = two_rivals()
    noor = enter(admin, "Noor", [6_000, 6_000])
    say_no(ann, noor, kai)
    say_no(ann, ines, kai)
    say_no(dee, kai, ines)
    record(admin, ines, :close)
    expect noes_to(ann, ines) == ["Ann from Kai"] and noes_to(ann, kai) == ["Dee from Ines"]

    admin.send(Server.applicants.delete(Seen.of(shown(admin, ines))))
    expect noes_to(ann, ines).is_empty() and noes_to(ann, kai).is_empty()
    expect noes_to(ann, noor) == ["Ann from Kai"] and asked_for(ann, noor) == "Bob 6000 6000"
    expect latest(ann, kai, 1) == ["Dee said no to moving their money here from another applicant"]
  })
}
