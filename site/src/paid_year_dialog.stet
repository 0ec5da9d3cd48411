// Asks for the last year that a student was paid, as they decline or their application is closed,
// and shows what the answer does to the funds.
import widgets/dialog
import ../../share/backer { Backer }
import ../../share/cover { total_pledged }
import ../../share/money { dollars }
import ../../share/stage { Decision }
import ../../share/year_entry { Part }
import ../../share/years { year_name }
import ../../src/studentship { Studentship }
import ./amounts { Parts }

pub view PaidYearDialog(
  studentship: Studentship,
  years_maybe_paid: [Int],
  is_closing: Bool,
  on.decide: Decision,
  on.close,
) {
  var answer: Decision? = none

  fn choose(year: Int?) {
    @answer = if is_closing { Decision.close_student(year) } else { Decision.drop_out(year) }
  }

  <dialog.Dialog
    aria-label={if is_closing { "Close application" } else { "Decline" }}
    on.close={on.close()}
  >
    <h2>
      if is_closing {
        "Close {studentship.name}'s application?"
      } else {
        "Has {studentship.name} declined?"
      }
    </h2>
    // An answer from an earlier visit isn't put back, since each has to be chosen afresh.
    <form data-never-store="" on.submit={if @answer is some(answer) { await on.decide(answer) }}>
      <fieldset>
        <legend>"What's the last year that was paid?"</legend>
        <Choice on.change={choose(none)}>"None"</Choice>
        for year in years_maybe_paid key year {
          <Choice on.change={choose(year)}>{year_name(year)}</Choice>
        }
        <small class="muted">
          "A part-paid year counts as paid, and you can correct the funds afterwards."
        </small>
      </fieldset>
      if @answer is some(answer) {
        <Effects studentship={studentship} paid_through={answer.paid_through()}/>
      }
      <footer>
        <button type="button" on.click={on.close()}>"Cancel"</button>
        <button class="primary danger" disabled={@answer is none}>
          if is_closing { "Close it" } else { "Yes, declined" }
        </button>
      </footer>
    </form>
  </dialog.Dialog>
}

view Choice(children: view(), ...input) {
  <label><input type="radio" name="paid_through" .../>children()</label>
}

view Effects(studentship: Studentship, paid_through: Int?) {
  live unpaid = studentship.covers.filter(cover => not was_paid(cover.year, paid_through))

  <div class="stack effects" role="status">
    if paid_through is none { <p>"Nobody's funds will fall."</p> }
    for backer in studentship.backers {
      parts = paid_parts(studentship, backer, paid_through)
      if parts.is_empty() { continue }
      <div>
        <p>"{backer.name}'s funds will fall by {dollars(parts.sum(part => Int(part.amount)))}."</p>
        <Parts parts={parts}/>
      </div>
    }
    <p>
      "Every pledge is released, and the {dollars(total_pledged(@unpaid))} that wasn't paid goes back to the professors."
    </p>
  </div>
}

fn was_paid(year: Int, paid_through: Int?) -> Bool { paid_through is some(last) and year <= last }

fn paid_parts(studentship: Studentship, backer: Backer, paid_through: Int?) -> List<Part> {
  covers = studentship.covers
  List
    .filled_by(covers.size, i => Part { year: covers[i].year, amount: backer.amounts[i] })
    .filter(part => part.amount > 0 and was_paid(part.year, paid_through))
}
