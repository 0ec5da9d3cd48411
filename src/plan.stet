// What's saved of an open plan. One that has ended is only in its applicant's history.
import ../share/year_entry { Part }
import ./state { PledgeKey }

// `revision` counts a professor's answers, so that a late one can't undo a later one.
pub data Answer { agrees: Bool = false, revision: Int = 0 }

// `takes` has how much would move from each pledge, in the order that the moves were shown.
pub data Plan {
  id: Text,
  proposer_id: Text,
  takes: Map<PledgeKey, Size>,
  answers: Map<Text, Answer> = Map(),  // by professor
}

pub fn Plan.professor_ids(self) -> List<Text> {
  claim every key, _ in @takes { result.has(key.1) }
  claim every id in result {
    any key, _ in @takes { key.1 == id }
  }

  Set.of(@takes.keys().map(key => copy key.1)).keys()
}

// The applicants whom it draws on.
pub fn Plan.source_ids(self) -> List<Text> {
  claim every key, _ in @takes { result.has(key.0) }
  claim every id in result {
    any key, _ in @takes { key.0 == id }
  }

  Set.of(@takes.keys().map(key => copy key.0)).keys()
}

pub fn Plan.answer_of(self, professor_id: Str) -> Answer {
  @answers.get(professor_id) else Answer {}
}

pub fn Plan.asks(self, professor_id: Str) -> Bool { @takes.any((key, _) => key.1 == professor_id) }

pub fn Plan.awaits(self, professor_id: Str) -> Bool {
  not @answer_of(professor_id).agrees and @asks(professor_id)
}

pub fn Plan.is_agreed(self) -> Bool { @takes.all((key, _) => @answer_of(key.1).agrees) }

pub fn Plan.set_answer(edit self, professor_id: Str, agrees: Bool) {
  @answers[professor_id] = Answer { agrees, revision: @answer_of(professor_id).revision + 1 }
}

pub fn Plan.taken(self, key: PledgeKey) -> Size { @takes.get(key) else 0 }

pub fn Plan.moved_in(self, year: Int) -> Int {
  @takes.keys().sum(key => if key.2 == year { @taken(key) } else { 0 })
}

// Its moves, by the applicant who has the money and then its professor.
pub fn Plan.parts_by_pledge(self) -> Map<(Text, Text), List<Part>> {
  var moves = Map<(Text, Text), List<Part>>()
  for (from_id, professor_id, year), amount in @takes {
    moves.get_or_insert((from_id, professor_id), []).push(Part { year, amount })
  }

  moves
}

pub type Lapse =
  | out_of_the_running
  | professor_left(professor_id: Text)
  | not_half_funded(from_id: Text)
  | draws_on_student(from_id: Text)
  | pledge_too_small(from_id: Text, professor_id: Text, year: Int)
  | gap_changed(year: Int)

pub type Ending = carried_out | canceled | turned_down | lapsed(Lapse)
