// The form in which a professor makes, changes or withdraws their own pledge to an applicant.
import editing { Draft }
import widgets/dialog
import widgets/toasts
import ../../share/money { Dollars, dollars }
import ../../share/year_entry { YearEntry }
import ../../src/pledges { OwnPledge }
import ../../src/studentship { Studentship }
import ./amounts { DollarField }

pub view PledgeDialog(studentship: Studentship, own: OwnPledge, on.close) {
  var draft = Draft.of(own.entries)

  <dialog.Dialog class="roomy" aria-label="Your pledge" on.close={on.close()}>
    <h2>"Your pledge to {studentship.name}"</h2>
    <form
      edits={edit @draft}
      key={studentship.id}
      on.submit={
        await Server.pledges.set(studentship.id, form)
        toasts.show("Your pledge has been saved.", kind: :success)
        on.close()
      }
    >
      <div class="by-year">
        for i, entry in @draft {
          year = entry.year.value() else continue
          typed = entry.typed.value()?.dollars else 0
          <DollarField year={year} value={edit @draft[i].typed}>
            <Hint need={need_in(studentship, own, year)} typed={typed}/>
          </DollarField>
        }
      </div>
      <div class="row">
        <button type="button" class="small" on.click={@draft.set(filling_gaps(studentship, own))}>
          "Fill the gaps as far as I can"
        </button>
        <button type="button" class="small" on.click={@draft.set(blank(own))}>
          "Clear every year"
        </button>
      </div>
      <p class="muted">"You can change or withdraw this until an offer is made."</p>
      <footer>
        <button type="button" on.click={on.close()}>"Cancel"</button>
        <button class="primary">"Save pledge"</button>
      </footer>
    </form>
  </dialog.Dialog>
}

// What a year lacks apart from this professor's pledge, and the most that they could give.
data Need { lacking: Int, limit: Int }

fn need_in(studentship: Studentship, own: OwnPledge, year: Int) -> Need? {
  cover = try studentship.covers.first_where(it => it.year == year)
  position = try own.entries.find_where(it => it.year == year)
  from_others = cover.pledged - own.entries[position].amount()
  Need { lacking: max(0, cover.cost - from_others), limit: own.limits[position] }
}

fn filling_gaps(studentship: Studentship, own: OwnPledge) -> List<YearEntry> {
  own.entries.map(entry => {
    need = need_in(studentship, own, entry.year) else return copy entry
    YearEntry(entry.year, Dollars(min(need.lacking, need.limit)))
  })
}

fn blank(own: OwnPledge) -> List<YearEntry> { own.entries.map(entry => YearEntry(entry.year, 0)) }

view Hint(need: Need?, typed: Int) {
  Need { lacking, limit } = need else return

  <small class="hint">
    <span class.danger={typed > limit}>"You have {dollars(limit)}"</span>
    if typed < lacking {
      <span class="warning">"{dollars(lacking - typed)} short"</span>
    } else if typed > lacking {
      <span>"{dollars(typed - lacking)} too much"</span>
    } else {
      <span class="success">"Covered"</span>
    }
  </small>
}
