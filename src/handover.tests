// Someone is a student from their acceptance until they're next out of the running. These scenes
// take the offer back, as when a pledge is handed over.
import calls { Seen }
import server/scenarios { TestClient, kill, start }
import ../share/stage { Decision }
import ../share/year_entry { Part }
import ./applicants { enter }
import ./department { Student, current_student }
import ./main { play }
import ./offers { offer, record, shown }
import ./people { change_disabled, id_of }
import ./pledges { pledged }
import ./tied_up { Move }
import ./suggestions
import ./plans

with scenarios

fn release(admin: TestClient, name: Str, id: Str) {
  admin.send(Server.offers.release_pledge(Seen.of(shown(admin, id)), id_of(admin, name)))
}

// Ann has left, Ines's offer has been taken back, and Ann's pledge has been released.
fn handover() -> Student {
  student = current_student()
  Student { admin, ines, .. } = student
  change_disabled(admin, id_of(admin, "Ann"), true)
  record(admin, ines, :take_back)
  release(admin, "Ann", ines)
  student
}

// Bob's pledge to Ines would just cover her.
fn enter_uma(admin: TestClient) -> Text { enter(admin, "Uma", [12_000, 10_000], first_year: 2026) }

test "no suggestion, move or plan gives a student's pay to someone else" {
  play(() => {
    Student { admin, bob, ines, .. } = handover()
    uma = enter_uma(admin)
    if each(false, true) {
      kill()
      start([])
    }

    expect bob.send(Server.suggestions.one(uma)) is none
    expect bob.send(Server.suggestions.list(true, 0)).total == 0
    move = Move {
      professor_id: id_of(admin, "Bob"),
      professor: "Bob",
      from_id: ines,
      from: "Ines",
      to_id: uma,
      parts: [Part { year: 2026, amount: 12_000 }, Part { year: 2027, amount: 10_000 }],
    }

    expect bob.send(Server.suggestions.make_move(Seen.of(move))) fails e and e.kind is :invalid
    moves: List<Move> = [move]
    for who in [admin, bob] {
      expect who.send(Server.plans.propose(uma, Seen.of(moves))) fails e and e.kind is :invalid
    }

    expect pledged(bob, ines) == [10_000, 12_000, 10_000]
    expect shown(bob, ines).status is :half_funded
  })
}

test "a student whose offer was taken back isn't closed or declined without an answer" {
  (steps, last) = each<(List<Decision>, Decision)>(([], :close), ([offer()], :decline))
  play(() => {
    Student { admin, ann, ines, .. } = current_student()
    record(admin, ines, :take_back)
    for step in steps { record(admin, ines, step) }

    before = shown(admin, ines)
    expect record(admin, ines, last) fails e
      and e.message == "Ines's first year has begun, so choose the last year that was paid."
    expect shown(admin, ines) == before
    expect ann.send(Server.pledges.mine(enter_uma(admin))).limits == [20_000, 20_000]
  })
}
