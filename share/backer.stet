// One professor's pledge to an applicant, as the screens show it.
import fields

// `amounts` has one entry for each of the studentship's years.
pub data Backer { key professor_id: Text, name: Text, amounts: List<Size>, has_left: Bool = false }

pub Backer is fields.Fields

pub fn Backer.total(self) -> Int { @amounts.sum(amount => Int(amount)) }
