// A plain model of SPEC.md and NOTES.md, for routes.tests to compare the server with. It calls none
// of the server's code, so that the two can't share a mistake.

// There are two professors, three applicants and four years, which are counted from 0. Amounts are
// tiny, so that limits are hit. Year 0 is under way at first, and a step can begin year 1.
pub type Who = Int where 0 <= it <= 1
pub type Whom = Int where 0 <= it <= 2
pub type Tiny = Int where 0 <= it <= 3
pub type Plenty = Int where 0 <= it <= 6
pub type Price = Int where 1 <= it <= 3
pub type Rise = Int where -2 <= it <= 2
pub type Year = Int where 0 <= it <= 3
pub type Start = Int where 0 <= it <= 1

// If the third price is 0, it runs for two years.
pub data Course { start: Start, prices: [Int; 3] }

// A course as it's entered. Raises can take its prices higher than these.
pub data Outline { start: Start, prices: (Price, Price, Tiny) }

pub fn Outline.course(self) -> Course {
  Course { start: @start, prices: [@prices.0, @prices.1, @prices.2] }
}

pub fn Course.costs(self) -> List<Int> { @prices.filter(price => price > 0) }

pub fn Course.years(self) -> List<Int> { List.filled_by(@costs().size, i => @start + i) }

// A year that isn't one of theirs costs nothing.
pub fn Course.cost(self, year: Int) -> Int { @costs().get(year - @start) else 0 }

// A `drop_out` is a decline that comes with an answer, which is a year or "None". A
// `close_student` is a closing that does.
pub type News =
  | offer
  | accept
  | decline
  | drop_out(paid_through: Start?)
  | take_back
  | close
  | close_student(paid_through: Start?)
  | reopen

// A move of one professor's money, with an amount for each year.
pub data Shift { who: Who, from: Whom, to: Whom, amounts: [Tiny; 4] }

// A pledge's amounts begin with its applicant's first year, and any beyond their last are ignored.
// If `by` is none, it's the department's office.
pub type Step =
  | pledge(who: Who, to: Whom, amounts: [Tiny; 3])
  | fund(who: Who, amounts: [Plenty; 4])
  | set_course(of: Whom, outline: Outline)
  | change_cost(year: Year, by: Rise)
  | record(of: Whom, news: News)
  | delete(Whom)
  | set_left(who: Who, has_left: Bool)
  | set_promoted(who: Who, is_promoted: Bool)
  | release(who: Who, from: Whom)
  | move(Shift)
  | propose(by: Who?, to: Whom)
  | answer(who: Who, to: Whom, agrees: Bool)
  | cancel(by: Who?, to: Whom)
  | say_no(who: Who, from: Whom, to: Whom)
  | take_back_no(who: Who, from: Whom, to: Whom)
  | begin_year_one

pub type Refusal = invalid | not_found | forbidden | signed_out | changed_elsewhere
pub type Standing = open | offered | accepted | declined | closed | deleted

// One who is promoted has become an administrator.
pub data Professor {
  funds: [Int; 4] = [4, 4, 4, 4],
  has_left: Bool = false,
  is_promoted: Bool = false,
}

// An open plan.
pub data Pact { proposer: Who?, shifts: List<Shift>, agreed: [Bool; 2] = [false; 2] }

pub fn Pact.asks(self, who: Int) -> Bool { @shifts.any(shift => shift.who == who) }
pub fn Pact.awaits(self, who: Int) -> Bool { @asks(who) and not @agreed[who] }

// `pledges` goes by professor and year, and `noes` has who has said no, and to moving from whom.
pub data Candidate {
  course: Course,
  pledges: [[Int; 4]; 2],
  standing: Standing = :open,
  is_student: Bool = false,
  decisions: Int = 0,
  pact: Pact? = none,
  noes: List<(Who, Whom)> = [],
}

pub fn Candidate.raised(self, year: Int) -> Int { @pledges[0][year] + @pledges[1][year] }
pub fn Candidate.gap(self, year: Int) -> Int { max(0, @course.cost(year) - @raised(year)) }
pub fn Candidate.whole_gap(self) -> Int { @course.years().sum(year => @gap(year)) }

pub data Model { professors: List<Professor>, candidates: List<Candidate>, this_year: Start = 0 }

// The first applicant is ready for an offer. The others are half-funded, and start a year apart.
pub fn Model.new() -> Model {
  Model {
    professors: [Professor {}, Professor {}],
    candidates: [
      Candidate { course: Course { start: 0, prices: [1, 1, 0] }, pledges: [[1, 1, 0, 0], [0; 4]] },
      Candidate {
        course: Course { start: 0, prices: [1, 2, 2] },
        pledges: [[0, 1, 0, 0], [1, 0, 1, 0]],
      },
      Candidate { course: Course { start: 1, prices: [2, 2, 0] }, pledges: [[0; 4], [0, 1, 1, 0]] },
    ],
  }
}

// Returns the model after the step, or fails if the brief forbids it.
pub fn Model.after(self, step: Step) -> Model {
  var next = copy self
  match step {
    :pledge(who, to, amounts) => {
      if @professors[who].has_left { fail Refusal.signed_out }
      if @professors[who].is_promoted { fail Refusal.forbidden }
      next.candidates[to].pledge(who, amounts)
    }
    :fund(who, amounts) => {
      if @professors[who].is_promoted { fail Refusal.invalid }
      for year in @funds_years().filter(it => it < 4) {
        next.professors[who].funds[year] = amounts[year]
      }
    }
    :set_course(of, outline) => next.candidates[of].set_course(outline.course())
    :change_cost(year, by) => next.change_cost(year, by)
    :record(of, news) => {
      next.candidates[of].record(news, @this_year)
      if news is :drop_out(some(last)) | :close_student(some(last)) {
        for who, amounts in @candidates[of].pledges {
          for year in 0..=last { next.professors[who].funds[year] -= amounts[year] }
        }
      }
    }
    :delete(of) => {
      next.candidates[of].delete()
      for edit it in next.candidates { it.noes.retain(no => no.1 != of) }
    }
    :set_left(who, has_left) => next.professors[who].has_left = has_left
    :set_promoted(who, is_promoted) => {
      next.professors[who].is_promoted = is_promoted
      if is_promoted { next.professors[who].funds = [0; 4] }
    }
    :release(who, from) => {
      if not @professors[who].has_left { fail Refusal.forbidden }
      next.candidates[from].release(who, @this_year)
    }
    :move(shift) => next.move(shift)
    :propose(by, to) => next.propose(by, to)
    :answer(who, to, agrees) => next.answer(who, to, agrees)
    :cancel(by, to) => next.cancel(by, to)
    :say_no(who, from, to) => next.say_no(who, from, to)
    :take_back_no(who, from, to) => {
      @check_signed_in(who)
      if not @candidates[to].noes.has((who, from)) { fail Refusal.invalid }
      next.candidates[to].noes.retain(no => no != (who, from))
    }
    :begin_year_one => next.this_year = 1
  }

  if not next.is_lawful() { fail Refusal.invalid }
  for to in 0..3 {
    if next.has_lapsed(to) { next.candidates[to].pact = none }
  }

  next
}

fn Model.is_lawful(self) -> Bool {
  for year in 0..4 {
    for who, professor in @professors {
      if @spent(who, year) > professor.funds[year] { return false }
    }

    for it in @candidates {
      if it.gap(year) > 0 and it.standing is :offered | :accepted { return false }
      if it.raised(year) > 0 and it.course.cost(year) == 0 { return false }
    }
  }

  true
}

pub fn Model.spent(self, who: Int, year: Int) -> Int {
  @candidates.sum(it => it.pledges[who][year])
}

// The years that funds can be entered for. One that's over is only there while someone needs it.
pub fn Model.funds_years(self) -> List<Int> {
  is_needed = @candidates.any(it => it.standing is :open | :offered and it.course.start == 0)
  first = if is_needed { 0 } else { @this_year }
  List.filled_by(@this_year + 7 - first, i => first + i)
}

// Whom a change to that year's cost reaches. NOTES.md leaves out those whose offer stands.
pub fn Model.repriced(self, year: Year) -> List<Int> {
  [0, 1, 2].filter(
    of => @candidates[of].standing is :open and @candidates[of].course.cost(year) > 0
  )
}

// What a new applicant's form starts from. The candidates are in the order that they were entered.
pub fn Model.template(self) -> Course? {
  reached = @candidates.filter(it => it.standing is :open)
  listed = @candidates.filter(it => it.standing is not :deleted)
  (reached.last() else try listed.last()).course
}

fn Model.change_cost(edit self, year: Year, by: Rise) {
  whom = @repriced(year)
  if by == 0 or whom.is_empty() { fail Refusal.invalid }
  for of in whom {
    edit course = @candidates[of].course
    if course.cost(year) + by < 1 { fail Refusal.invalid }
    course.prices[year - course.start] += by
  }
}

fn Model.move(edit self, shift: Shift) {
  Shift { who, from, to, .. } = shift
  @check_signed_in(who)
  suggested = @advice(to).filter(it => it.who == who and it.from == from)
  if suggested.is_empty() { fail Refusal.invalid }
  if not suggested.has(shift) { fail Refusal.changed_elsewhere }
  @shift(shift)
}

fn Model.shift(edit self, shift: Shift) {
  Shift { who, from, to, amounts } = shift
  for year, amount in amounts {
    @candidates[from].pledges[who][year] -= amount
    @candidates[to].pledges[who][year] += amount
  }
}

fn Model.check_signed_in(self, by: Who?) {
  if by is some(who) and @professors[who].has_left { fail Refusal.signed_out }
}

fn Model.is_administrator(self, by: Who?) -> Bool { @professors[by else return true].is_promoted }

fn Model.propose(edit self, by: Who?, to: Whom) {
  @check_signed_in(by)
  shifts = @advice(to)
  is_named = shifts.any(shift => shift.who == by)
  if not is_named and not @is_administrator(by) { fail Refusal.forbidden }
  if shifts.is_empty() or @candidates[to].pact is not none { fail @candidates[to].refusal() }
  @candidates[to].pact = Pact { proposer: by, shifts }
  if is_named and by is some(who) { @answer(who, to, true) }
}

fn Model.answer(edit self, who: Who, to: Whom, agrees: Bool) {
  @check_signed_in(who)
  var pact = @candidates[to].pact else fail Refusal.invalid
  if not pact.asks(who) { fail Refusal.forbidden }
  if pact.agreed[who] == agrees { fail Refusal.invalid }
  pact.agreed[who] = agrees
  @candidates[to].pact = pact
  if pact.awaits(0) or pact.awaits(1) { return }
  for shift in pact.shifts { @shift(shift) }

  @candidates[to].pact = none
}

fn Model.cancel(edit self, by: Who?, to: Whom) {
  @check_signed_in(by)
  pact = @candidates[to].pact else fail Refusal.invalid
  if pact.proposer != by and not @is_administrator(by) { fail Refusal.forbidden }
  @candidates[to].pact = none
}

fn Model.say_no(edit self, who: Who, from: Whom, to: Whom) {
  @check_signed_in(who)
  if @professors[who].is_promoted { fail Refusal.forbidden }
  is_planned = @candidates[to].pact?.shifts.any(it => it.who == who and it.from == from) == true
  is_suggested = @advice(to).any(it => it.who == who and it.from == from)
  if not is_planned and not is_suggested { fail @candidates[to].refusal() }
  @candidates[to].noes.push((who, from))
  if is_planned { @candidates[to].pact = none }
}

// The reasons that NOTES.md gives.
fn Model.has_lapsed(self, to: Whom) -> Bool {
  target = @candidates[to]
  shifts = target.pact?.shifts else return false
  years = [0, 1, 2, 3]
  target.standing is :declined | :closed | :deleted
    or years.any(year => target.gap(year) != shifts.sum(it => Int(it.amounts[year])))
    or shifts.any(it => {
      holder = @candidates[it.from]
      years.any(year => holder.pledges[it.who][year] < it.amounts[year])
        or not holder.is_half_funded()
        or holder.is_student
        or @professors[it.who].has_left
    })
}

fn Candidate.is_half_funded(self) -> Bool {
  @standing is :open and @whole_gap() > 0 and @pledges != [[0; 4]; 2]
}

// The moves that the screens show for an applicant.
pub fn Model.shown_for(self, to: Whom) -> List<Shift> {
  @candidates[to].pact?.shifts else @advice(to)
}

// The moves that would complete an applicant, if there are any.
pub fn Model.advice(self, to: Whom) -> List<Shift> {
  var chosen = @draw_on(@movable(to), to).map(shift => (shift.from, shift.who))
  for i in reverse 0..chosen.size {
    var others = copy chosen
    _ = others.remove(i)
    if not @draw_on(others, to).is_empty() { chosen = others }
  }

  @draw_on(chosen, to)
}

// Takes what's lacking from each pledge in turn. There are no moves unless that closes every gap.
fn Model.draw_on(self, pledges: [(Whom, Who)], to: Whom) -> List<Shift> {
  var target = copy @candidates[to], shifts = List<Shift>()
  if target.standing is not :open { return [] }
  for (from, who) in pledges {
    var amounts: [Tiny; 4] = [0; 4]
    for year in 0..4 {
      amounts[year] = min(target.gap(year), @candidates[from].pledges[who][year])
      target.pledges[who][year] += amounts[year]
    }

    if amounts != [0; 4] { shifts.push(Shift { who, from, to, amounts }) }
  }

  if target.whole_gap() == 0 { shifts } else { [] }
}

// The pledges that may be drawn on, with those that NOTES.md prefers first.
fn Model.movable(self, to: Whom) -> List<(Whom, Who)> {
  var found = List<(Whom, Who)>()
  for from, holder in @candidates {
    if from == to or holder.standing is not :open or holder.whole_gap() == 0 { continue }
    if holder.is_student { continue }
    for who, professor in @professors {
      has_said_no = @candidates[to].noes.has((who, from))
      if not professor.has_left and not has_said_no { found.push((from, who)) }
    }
  }

  target = @candidates[to]
  found.sorted_by(((from, who)) => {
    holder = @candidates[from]
    is_enough = target.course.years().all(year => holder.pledges[who][year] >= target.gap(year))
    (not is_enough, target.pledges[who].sum() == 0, -holder.whole_gap())
  })
}

fn Candidate.refusal(self) -> Refusal {
  if @standing is :deleted { :not_found } else { :invalid }
}

fn Candidate.pledge(edit self, who: Who, amounts: [Tiny; 3]) {
  if @standing is not :open { fail @refusal() }
  for i, year in @course.years() { @pledges[who][year] = amounts[i] }
}

fn Candidate.release(edit self, who: Who, this_year: Start) {
  if @standing is not :open { fail @refusal() }
  first = if @is_student { this_year } else { 0 }
  if @pledges[who][first..].sum() == 0 { fail Refusal.not_found }
  for year in first..4 { @pledges[who][year] = 0 }
}

fn Candidate.set_course(edit self, course: Course) {
  is_locked = @standing is :offered | :accepted and course != @course
  if is_locked or @standing is :deleted { fail @refusal() }
  @course = course
}

fn Candidate.record(edit self, news: News, this_year: Start) {
  payable = @course.years().filter(year => @is_student and year <= this_year)
  @standing = match news {
    :offer if @standing is :open => :offered
    :accept if @standing is :offered => :accepted
    :decline if @standing is :offered | :accepted and payable.is_empty() => :declined
    :drop_out(none) if @standing is :offered | :accepted => :declined
    :drop_out(some(year)) if @standing is :offered | :accepted and payable.has(year) => :declined
    :take_back if @standing is :offered | :accepted => :open
    :close if @standing is :open and payable.is_empty() => :closed
    :close_student(none) if @standing is :open => :closed
    :close_student(some(year)) if @standing is :open and payable.has(year) => :closed
    :reopen if @standing is :declined | :closed => :open
    else => fail @refusal()
  }

  @decisions += 1
  if news is :accept { @is_student = true }
  if @standing is :declined | :closed {
    @is_student = false
    @pledges = [[0; 4]; 2]
  }
}

fn Candidate.delete(edit self) {
  if @standing is not :declined | :closed { fail @refusal() }
  @standing = :deleted
  @noes = []
}
