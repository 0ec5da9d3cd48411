// What has happened to an applicant, and what the department has said about them.
import time { Date }
import server/backend { Tx, User }
import ../share/stage { Decision }
import ../share/year_entry { Part }
import ../share/years { year_name }
import ./access
import ./account { person_name }
import ./event { Comment, Entry, Event }
import ./plan { Ending, Lapse }
import ./state { State }

// `deed` goes on from the author's name, as in "withdrew their pledge".
pub data Happening {
  key id: Text = "",
  at: Moment = Moment.epoch(),
  author: Text = "",
  deed: Text,
  parts: List<Part> = [],
  reply_by: Date? = none,
  comment: Text? = none,
}

pub fn note(edit db: State, edit tx: Tx, applicant_id: Str, take event: Event) {
  db.history.insert((applicant_id, tx.new_id()), Entry { at: tx.now, author_id: tx.user_id, event })
}

// `older` is the cursor for the entries before these, if there are any.
pub data HistoryPage { happenings: List<Happening>, older: Text? }

const page_size = 50

// The newest comes first, and the first page's cursor is "".
export query list(user: User, db: State, applicant_id: Text, cursor: Text) -> HistoryPage {
  // However much has been written, the applicant's screen can still be loaded.
  claim if succeeds { result.happenings.size <= 50 }

  page = access.history(db, user, applicant_id, cursor, page_size)
  happenings = page.items.map(((id, entry)) => Happening {
    ..describe(db, entry.event),
    id,
    at: entry.at,
    author: shown_author(db, entry),
  })

  HistoryPage { happenings, older: page.next }
}

// A plan's moves are saved by whoever agreed last, but each is the deed of its own professor.
// A change that's made as the server starts is nobody's.
fn shown_author(db: State, entry: Entry) -> Text {
  match entry.event {
    :plan_moved_here(id, _, _) | :plan_moved_away(id, _, _) => person_name(db, id)
    else => if entry.author_id.is_empty() { "The app" } else { person_name(db, entry.author_id) }
  }
}

export mutation comment(
  _user: User,
  edit db: State,
  edit tx: Tx,
  applicant_id: Text,
  text: Comment,
) {
  _ = access.applicant(db, applicant_id)
  note(edit db, edit tx, applicant_id, :commented(text))
}

fn describe(db: State, event: Event) -> Happening {
  match event {
    :entered => Happening { deed: "entered this applicant" }
    :renamed(old_name, new_name) => Happening {
      deed: "changed the name from “{old_name}” to “{new_name}”",
    }
    :costed(parts) => Happening { deed: "changed the costs", parts }
    :pledged(parts) if parts.is_empty() => Happening { deed: "withdrew their pledge" }
    :pledged(parts) => Happening { deed: "set their pledge", parts }
    :moved_here(id, parts) => Happening {
      deed: "moved money here from {applicant_name(db, id)}",
      parts,
    }
    :moved_away(id, parts) => Happening { deed: "moved money to {applicant_name(db, id)}", parts }
    :released(id) => Happening { deed: describe_release(db, id) }
    :released_rest(id, kept_years) => Happening {
      deed: "{describe_release(db, id)}, and kept it for {kept_years.map(year_name).join(", ")}",
    }
    :decided(decision) => describe_decision(decision)
    :commented(comment) => Happening { deed: "commented", comment }
    :said_no(id) => Happening {
      deed: "said no to moving their money here from {applicant_name(db, id)}",
    }
    :took_back_no(id) => Happening {
      deed: "took back their no to moving money here from {applicant_name(db, id)}",
    }
    :proposed(ids, parts) => {
      names = ids.map(id => person_name(db, id)).join(", ")
      Happening { deed: "proposed a plan to move money here, which asks {names}", parts }
    }
    :agreed => Happening { deed: "agreed to the plan" }
    :withdrew_agreement => Happening { deed: "withdrew their agreement to the plan" }
    :plan_moved_here(_, id, parts) => Happening {
      deed: "moved their money here from {applicant_name(db, id)}, as part of a plan",
      parts,
    }
    :plan_moved_away(_, id, parts) => Happening {
      deed: "moved their money to {applicant_name(db, id)}, as part of a plan",
      parts,
    }
    :plan_ended(ending) => Happening { deed: describe_ending(db, ending) }
  }
}

fn describe_release(db: State, professor_id: Str) -> Text {
  "released the pledge of {person_name(db, professor_id)}, who had left"
}

fn describe_ending(db: State, ending: Ending) -> Text {
  match ending {
    :carried_out => "gave the last agreement, so the plan was carried out"
    :canceled => "canceled the plan"
    :turned_down => "ended the plan by saying no"
    :lapsed(lapse) => "made a change, and the plan lapsed because {describe_lapse(db, lapse)}"
  }
}

fn describe_lapse(db: State, lapse: Lapse) -> Text {
  match lapse {
    :out_of_the_running => "this applicant was out of the running"
    :professor_left(id) => "{person_name(db, id)} had left"
    :not_half_funded(id) => "{applicant_name(db, id)} was no longer half-funded"
    :draws_on_student(id) =>
      "it would have taken money from {applicant_name(db, id)}, who was a student"
    :pledge_too_small(from_id, professor_id, year) => {
      pledge = "{person_name(db, professor_id)}'s pledge to {applicant_name(db, from_id)}"
      "{pledge} held too little for {year_name(year)}"
    }
    :gap_changed(year) => "the gap for {year_name(year)} had changed"
  }
}

fn describe_decision(decision: Decision) -> Happening {
  declined = "recorded that the offer was declined, which released its pledges"
  closed = "closed the application, which released any pledges"
  match decision {
    :offer(reply_by) => Happening { deed: "recorded an offer", reply_by }
    :move_date(reply_by) => Happening { deed: "changed the reply date", reply_by }
    :accept => Happening { deed: "recorded that the offer was accepted" }
    :decline => Happening { deed: declined }
    :drop_out(year) => Happening { deed: "{declined}, and that {describe_payment(year)}" }
    :take_back => Happening { deed: "took back the offer" }
    :close => Happening { deed: closed }
    :close_student(year) => Happening {
      deed: "{closed}, and recorded that {describe_payment(year)}",
    }
    :reopen => Happening { deed: "reopened the application" }
  }
}

fn describe_payment(paid_through: Int?) -> Text {
  year = paid_through else return "no year was paid"
  "the student was paid through {year_name(year)}"
}

// An entry can outlast an applicant whom it names.
pub fn applicant_name(db: State, applicant_id: Str) -> Text {
  db.applicants.get(applicant_id)?.profile.name else "another applicant"
}

// Every entry that was there still is, and any new one is in this author's name.
pub spec fn only_adds(db: State, before: State, author_id: Str) -> Bool {
  every key: (Text, Text) {
    identical(db.history.row(key), before.history.row(key))
      or (before.history.row(key) is none and db.history.row(key)?.author_id == author_id)
  }
}
