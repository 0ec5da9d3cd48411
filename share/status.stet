// What the list says of an applicant, from their stage and their funding together.
import ./cover { Cover, is_fully_covered, total_pledged }
import ./stage { Stage }

// The list is in this order, which puts first those who need something done.
pub table Status | title: Str           | tone: Literal {
  ready          | "Ready for an offer" | "success"
  half_funded    | "Half-funded"        | "warning"
  offered        | "Offer out"          | "primary"
  unfunded       | "No pledges"         | "muted"
  accepted       | "Accepted"           | "hue-4"
  declined       | "Declined"           | "muted"
  closed         | "Closed"             | "muted"
}

pub fn status_of(stage: Stage, covers: [Cover]) -> Status {
  claim (result is :ready)
    == (stage is :open and every cover in covers { cover.pledged >= cover.cost })
  claim (result is :half_funded | :unfunded)
    == (stage is :open and any cover in covers { cover.pledged < cover.cost })
  claim if result is :half_funded {
    any cover in covers { cover.pledged > 0 }
  }

  claim if result is :unfunded {
    every cover in covers { cover.pledged == 0 }
  }

  match stage {
    :open if is_fully_covered(covers) => :ready
    :open if total_pledged(covers) > 0 => :half_funded
    :open => :unfunded
    :offered(_) => :offered
    :accepted => :accepted
    :declined => :declined
    :closed => :closed
  }
}
