// The administrator's screens for entering an applicant, and for editing one.
import editing { Draft }
import router
import ../../share/money { dollars }
import ../../share/years { academic_year, max_years, min_years, year_name }
import ../../src/applicant { Profile }
import ../../src/applicants { Details, TypedTerms }
import ./layout { Field, Shell }
import ./amounts { DollarField }

const usual_years = 5

// A current student may be in the last year of the longest studentship.
const years_back = max_years - 1

view NewApplicant() at "/applicants/new" in Shell {
  live latest = await Server.applicants.latest_terms()
  var next_intake = academic_year(Clock.now()) + 1
  var draft =
    Draft<Details>.blank().preset((edit new) => suggest(edit new.terms, @latest, @next_intake))

  <title>"New applicant"</title>
  <h1>"New applicant"</h1>
  <form
    class="long-form"
    edits={edit @draft}
    key={1}
    on.submit={
      id = await Server.applicants.add(form)
      router.push("/applicants/{id}")
    }
  >
    <ProfileFields profile={edit @draft.profile}/>
    <TermsFields terms={edit @draft.terms}/>
    <footer>
      <button type="button" on.click={router.push("/")}>"Cancel"</button>
      <button class="primary">"Add to the list"</button>
    </footer>
  </form>
}

fn suggest(edit draft: Draft<TypedTerms>, latest: TypedTerms?, next_intake: Int) {
  if latest is some(terms) {
    draft.set(terms)
  } else {
    for _ in 0..usual_years { _ = draft.costs.add() }
  }

  // The last applicant may be from last year's admissions.
  draft.first_year.set(max(next_intake, latest?.first_year else next_intake))
}

view EditApplicant(id: Text) at "/applicants/{id}/edit" in Shell {
  live details = await Server.applicants.details(id)
  live dossier = await Server.applicants.one(id)
  live is_locked = @dossier.studentship.stage.has_standing_offer()
  var draft = Draft.of(@details)

  <title>"Edit {@details.profile.name}"</title>
  <h1>"Edit {@details.profile.name}"</h1>
  <form
    class="long-form"
    edits={edit @draft}
    key={id}
    on.submit={
      await Server.applicants.update(id, form)
      router.push("/applicants/{id}")
    }
  >
    <ProfileFields profile={edit @draft.profile}/>
    <TermsFields terms={edit @draft.terms}/>
    if @is_locked {
      <p class="alert">"The years and costs can't change while their offer stands."</p>
    }
    <footer>
      <button type="button" on.click={router.push("/applicants/{id}")}>"Cancel"</button>
      <button class="primary">"Save"</button>
    </footer>
  </form>
}

view ProfileFields(edit profile: Draft<Profile>) {
  <Field label="Name" value={edit @profile.name} required autocomplete="off"/>
  <div class="pair">
    <Field
      label="Research interest"
      value={edit @profile.research}
      placeholder="Kelp forest ecology"
    />
    <Field
      label="Background"
      value={edit @profile.background}
      placeholder="MSc, University of Otago"
    />
  </div>
  <label>
    "Summary for the professors" <textarea rows="3" value={edit @profile.summary}></textarea>
  </label>
}

view TermsFields(edit terms: Draft<TypedTerms>) {
  var this_year = academic_year(Clock.now())
  live first_year = @terms.first_year.value() else @this_year
  live earliest = min(@this_year - years_back, @first_year)
  live total = @terms.costs.sum(cost => Int(cost.value()?.dollars else 0))

  fn copy_first_year() {
    first = @terms.costs.first()?.text() else return
    for edit cost in @terms.costs { editing.enter(edit cost, first) }
  }

  fn add_year() {
    last = @terms.costs.last()?.text() else ""
    editing.enter(edit @terms.costs.add(), last)
  }

  <fieldset class="card stack">
    <hgroup>
      <h2>"Yearly cost"</h2>
      <p>"Stipend, tuition and fees. An offer needs every one of these years covered."</p>
    </hgroup>
    <label class="short-form">
      "First year"
      <select value={edit @terms.first_year}>
        for year in @earliest..=max(@this_year + 3, @first_year) key year {
          <option value={year}>"Starts in {year_name(year)}"</option>
        }
      </select>
    </label>
    <div class="by-year">
      for i, _ in @terms.costs key i {
        <DollarField year={@first_year + i} value={edit @terms.costs[i]} required/>
      }
    </div>
    <div class="row">
      <button type="button" class="small" on.click={copy_first_year()}>
        "Copy the first year to the rest"
      </button>
      <button
        type="button"
        class="small"
        disabled={@terms.costs.size >= max_years}
        on.click={add_year()}
      >
        "Add a year"
      </button>
      <button
        type="button"
        class="small"
        disabled={@terms.costs.size <= min_years}
        on.click={_ = @terms.costs.pop()}
      >
        "Remove the last year"
      </button>
      <output class="end">"{dollars(@total)} over {@terms.costs.size} years"</output>
    </div>
  </fieldset>
}
