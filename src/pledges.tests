import server/scenarios { anonymous, kill, start }
import ./applicant { Name }
import ./funds
import ./helpers {
  change_role, edit_applicant, enter, funds_edit, pledge, pledge_edit, pledged, professor, race,
  set_funds, signed_in,
}
import ./main { play }

with scenarios

test "a professor can pledge all of a year's funds, over several applicants, and no more" {
  play(() => {
    (admin, (ann, _)) = (signed_in("admin"), professor("ann", [100, 500]))
    (ines, kai) = (enter(admin, "Ines", [90, 90]), enter(admin, "Kai", [90, 90]))
    pledge(ann, ines, [70, 10])
    expect ann.send(Server.pledges.mine(kai)).limits == [30, 490]
    expect pledge(ann, kai, [31]) fails e
      and e.message == "You have $30 to give in 2027–28, so you can't pledge $31."
    pledge(ann, kai, [30])

    // What's pledged to an applicant already doesn't count against a new amount for them.
    pledge(ann, ines, [69, 500])
    expect pledged(ann, ines) == [69, 500]
  })
}

test "if one year is too much, no year is saved" {
  play(() => {
    ((ann, _), ines) = (professor("ann", [100, 50]), enter(signed_in("admin"), "Ines", [90, 90]))
    expect pledge(ann, ines, [90, 90]) fails _
    expect pledged(ann, ines) == [0, 0]
  })
}

test "a pledge doesn't touch another professor's, and only professors pledge" {
  play(() => {
    (admin, (ann, _), (bo, _)) = (signed_in("admin"), professor("ann", [99]), professor("bo", [99]))
    ines = enter(admin, "Ines", [90, 90])
    pledge(ann, ines, [40])
    pledge(bo, ines, [50])
    pledge(bo, ines, [])
    expect pledged(ann, ines) == [40, 0] and pledged(bo, ines) == [0, 0]

    call = Server.pledges.set(ines, pledge_edit(bo, ines, [1]))
    expect admin.send(call) fails e and e.message == "Only professors can pledge."
    expect anonymous().send(call) fails e and e.kind is :signed_out
  })
}

test "funds can't be cut below what's pledged, and a pledged year can't be dropped" {
  play(() => {
    (admin, (ann, ann_id)) = (signed_in("admin"), professor("ann", [100]))
    ines = enter(admin, "Ines", [90, 90])
    pledge(ann, ines, [60])
    expect set_funds(admin, ann_id, [59]) fails e
      and e.message == "ann has pledged $60 for 2027–28, so their funds can't be less than that."
    set_funds(admin, ann_id, [60])

    expect edit_applicant(admin, ines, first_year: 2028) fails e
      and e.message.starts_with("$60 is pledged for 2027–28")
    expect change_role(admin, ann_id, :administrator) fails e
      and e.message.starts_with("ann has pledges")
  })
}

test "when pledges and a cut in funds race, the funds still cover what's pledged" {
  play(() => {
    simulate(only: [], () => {
      (admin, (ann, ann_id)) = (signed_in("admin"), professor("ann", [100]))
      ids = ["Ines", "Kai", "Noor"].map(name => enter(admin, Name(name), [90, 90]))
      pledging = ids.map(id => Server.pledges.set(id, pledge_edit(ann, id, [40])))
      cutting = Server.funds.set(ann_id, funds_edit(admin, ann_id, [50]))
      statuses = race(pledging.map(it => ann.new_call(it)) + [admin.new_call(cutting)])
      was_cut = statuses[3] == 200
      expect ids.sum(id => pledged(ann, id)[0]) == if was_cut { 40 } else { 80 }
    })
  })
}

test "a pledge survives a crash, and one that's sent again isn't refused as out of date" {
  play(() => {
    ((ann, _), ines) = (professor("ann", [100]), enter(signed_in("admin"), "Ines", [90, 90]))
    call = Server.pledges.set(ines, pledge_edit(ann, ines, [60]))
    same_call = ann.with_header("idempotency-key", "k1")
    _ = same_call.send(call)
    kill()
    start([])
    _ = same_call.send(call)
    expect pledged(ann, ines) == [60, 0]
    expect ann.send(call) fails e and e.code == "changed_elsewhere"
  })
}

type NearYear = Int where 2025 <= it <= 2034
type Amount = Dollars where it <= 3
type Sent = List<(NearYear, Amount)> where it.size <= 4

test "a form is saved just as it was sent, or refused if it can't be" (
  sent: Sent,
  is_for_funds: Bool,
) {
  set_time_limit(5m)
  play(() => {
    (admin, (ann, ann_id)) = (signed_in("admin"), professor("ann", [9, 9, 9, 9, 9]))
    ines = enter(admin, "Ines", [90, 90, 90, 90, 90])
    entries = sent.map(((year, amount)) => YearEntry(year, amount))
    shown = if is_for_funds {
      copy admin.send(Server.funds.list()).professors[0].entries
    } else {
      copy ann.send(Server.pledges.mine(ines)).entries
    }

    save = if is_for_funds {
      Server.funds.set(ann_id, Edit.of(shown, entries))
    } else {
      Server.pledges.set(ines, Edit.of(shown, entries))
    }

    who = if is_for_funds { admin } else { ann }
    amounts = entries.filter(it => it.amount() > 0).sorted_by(it => it.year)
    if amounts.all(
      it => shown.any(field => field.year == it.year)
        and entries.count(other => other.year == it.year) == 1
    ) {
      expect who.send(save).filter(it => it.amount() > 0) == amounts
    } else {
      expect who.send(save) fails e and e.kind is :invalid
    }
  })
}
