// A check of whether the total has crossed. Each office that it asks answers with the span of its
// count since it last answered, and all those spans include the moment when the check began.
import ./protocol { OfficeId, Side, Span, is_on_side, side_of }

pub type Answer =
  // The office still owed an answer to an earlier recall, whose span may miss this check's moment.
  | not_asked
  | awaited
  | given(Span)

// Checks are numbered from 0. There's an answer for each office.
pub type Check {
  pub readonly number: Int,
  pub readonly began: Duration,
  pub readonly answers: List<Answer>,
  given: Int = 0,            // How many of them have been given.
  total: Span = Span.at(0),  // The sum of their spans.
}
  claim @given == @answers.count(answer => answer is :given(_))
  claim @total.low == @answers.sum(answer => if answer is :given(span) { span.low } else { 0 })
  claim @total.high == @answers.sum(answer => if answer is :given(span) { span.high } else { 0 })

pub fn Check.new(number: Int, began: Duration, take answers: List<Answer>) -> Check {
  proved require every answer in answers { answer is not :given(_) }

  Check { number, began, answers }
}

pub fn Check.receive(edit self, office: OfficeId, span: Span) {
  if @answers[office] is not :awaited { return }
  @answers[office] = :given(span)
  @given += 1
  @total = Span { low: @total.low + span.low, high: @total.high + span.high }
}

pub fn Check.is_open(self) -> Bool { @answers.has(:awaited) }

pub spec fn Check.farthest_sum(self, side: Side) -> Int {
  @answers.sum(answer => if answer is :given(span) { span.farthest(side) } else { 0 })
}

// The total had left this side of the target, even with each office at the far end of its span. No
// count is below 0, so a rise needs only some of the answers, but a fall needs them all.
pub spec fn Check.is_proof(self, side: Side, target: Int) -> Bool {
  (side == :below or every answer in @answers { answer is :given(_) })
    and not is_on_side(@farthest_sum(side), target, side)
}

pub fn Check.shows_crossing(self, side: Side, target: Int) -> Bool {
  claim result == @is_proof(side, target)

  (side == :below or @given == @answers.size) and side_of(@total.farthest(side), target) != side
}
