// A slow and obvious version of the service, written from SPEC.md and NOTES.md. It calls none of
// the real code. Day 0 is Monday 2027-03-01, and begins week 0.

pub const reference_settings: List<Text> = ["NOTICE_DAYS=5", "LOW_WEEKS=2", "LOW_VIEWERS=1"]

pub type Tv = ash | oak

// These are in the order that settles a tie between wanted dates.
pub table Retirable | kind: Str {
  dash              | "delivery"
  hls               | "delivery"
  mpeg2             | "format"
  vc1               | "format"
}

pub table Pair | format: Retirable | delivery: Retirable {
  mpeg2_dash   | :mpeg2            | :dash
  mpeg2_hls    | :mpeg2            | :hls
  vc1_dash     | :vc1              | :dash
  vc1_hls      | :vc1              | :hls
}

fn Pair.outlasts(self, gone: [Retirable]) -> Bool {
  not gone.has(@format) and not gone.has(@delivery)
}

pub data Reference {
  today: Int = 0,
  plays: Map<Tv, List<Pair>> = Map(),
  wanted: Map<Retirable, Int> = Map(),
  completed: List<Retirable> = [],
  viewers: Map<(Tv, Int), Int> = Map(),  // by week
  warnings: List<(Tv, Int)> = [],        // those that haven't lapsed, with their days
  lapsed: List<(Tv, Int)> = [],
  lapse_days: Map<(Tv, Int), Int> = Map(),  // the day on which each of those lapsed
  promises: Map<(Tv, Int), Int> = Map(),    // each warning's `not_before`, if it has one
}

fn Reference.can_play(self, tv: Tv, gone: [Retirable]) -> Bool {
  @plays.has(tv) and @plays[tv].any(pair => pair.outlasts(gone))
}

pub fn Reference.is_doomed(self, tv: Tv) -> Bool { not @can_play(tv, @wanted.keys() + @completed) }

pub fn Reference.is_played(self, retirable: Retirable) -> Bool {
  @plays.any(
    (_, pairs) => pairs.any(pair => pair.format == retirable or pair.delivery == retirable)
  )
}

pub fn Reference.order(self) -> List<Retirable> {
  Retirable.all.filter(one => @wanted.has(one)).sorted_by(one => @wanted[one])
}

// Tries every choice of the earlier retirements.
pub fn Reference.stranded_by(self, retirable: Retirable) -> List<Tv> {
  var choices: List<List<Retirable>> = [@completed]
  for earlier in @order() {
    if earlier == retirable { break }
    choices = choices + choices.map(gone => gone + [earlier])
  }

  Tv.all.filter(
    tv => choices.any(gone => @can_play(tv, gone) and not @can_play(tv, gone + [retirable]))
  )
}

// Returns the earlier retirements that take something which this one would leave to the TV.
pub fn Reference.together_with(self, retirable: Retirable, tv: Tv) -> List<Retirable> {
  left = @plays[tv].filter(pair => pair.outlasts(@completed + [retirable]))
  order = @order()
  earlier = order[..order.find(retirable) else panic("it's planned")]
  earlier.filter(one => left.any(pair => not pair.outlasts([one])))
}

pub fn Reference.warned_on(self, tv: Tv) -> Int? {
  @warnings.filter(((warned, _)) => warned == tv).map(((_, sent)) => sent).min()
}

// Supposes that a missing warning goes out today.
pub fn Reference.notice_ends(self, tv: Tv) -> Int {
  var day = (@warned_on(tv) else @today) + 5
  while @breaks_promise(tv, day) { day += 1 }
  day
}

fn Reference.breaks_promise(self, tv: Tv, day: Int) -> Bool {
  @promises.any(
    (warning, promised) => warning.0 == tv and @warnings.has(warning) and day < promised
  )
}

pub fn Reference.viewers_last_week(self, tv: Tv) -> Int? { @viewers.get((tv, @today / 7 - 1)) }

fn Reference.is_low(self, tv: Tv, week: Int) -> Bool {
  @viewers.get((tv, week)) is some(viewers) and viewers <= 1
}

// Returns the later of the last two weeks that was busy or is missing.
pub fn Reference.run_broken_by(self, tv: Tv) -> Int? {
  [@today / 7 - 1, @today / 7 - 2].first_where(week => not @is_low(tv, week))
}

pub fn Reference.low_weeks(self, tv: Tv) -> Int {
  if @run_broken_by(tv) is some(week) { @today / 7 - 1 - week } else { 2 }
}

// Supposes that a warning goes out today, and that every week from this one on is low.
fn Reference.is_ready_on(self, tv: Tv, day: Int) -> Bool {
  has_had_notice =
    day >= @today + 5 or @warnings.any(((warned, sent)) => warned == tv and day >= sent + 5)
  has_had_notice
    and not @breaks_promise(tv, day)
    and [day / 7 - 1, day / 7 - 2].all(week => week >= @today / 7 or @is_low(tv, week))
}

pub fn Reference.ready_on(self, tv: Tv) -> Int {
  var day = @today
  while not @is_ready_on(tv, day) { day += 1 }
  day
}

pub fn Reference.earliest(self, retirable: Retirable) -> Int {
  var day = @today
  while day < @wanted[retirable] or not @stranded_by(retirable).all(tv => @is_ready_on(tv, day)) {
    day += 1
  }

  day
}

pub fn Reference.waiting_for(self, retirable: Retirable) -> List<Text> {
  stranded = @stranded_by(retirable)
  var waits = List<Text>()
  if @wanted[retirable] > @today { waits.push("wanted_date") }
  if stranded.any(tv => @warned_on(tv) is none) { waits.push("warnings") }
  if stranded.any(tv => @notice_ends(tv) > @today) { waits.push("notice") }
  if stranded.any(tv => @low_weeks(tv) < 2) { waits.push("low_usage") }
  waits
}

// Returns each TV that's due a warning, with the first retirement that strands it.
pub fn Reference.due(self) -> List<(Tv, Retirable)> {
  var due = List<(Tv, Retirable)>()
  for one in @order().filter(one => @wanted[one] - 5 - 14 <= @today) {
    for tv in @stranded_by(one) {
      if @warned_on(tv) is none and not due.any(((listed, _)) => listed == tv) {
        due.push((tv, one))
      }
    }
  }

  due
}

pub fn Reference.send_by(self, retirable: Retirable) -> Int { @wanted[retirable] - 5 }

// Returns the days of the TV's warnings, whether or not they've lapsed.
pub fn Reference.warning_days(self, tv: Tv) -> List<Int> {
  (@warnings + @lapsed).filter(((warned, _)) => warned == tv).map(((_, sent)) => sent).sorted()
}

// Returns the status that a batch of warnings gets, and a refusal's error and field.
pub fn Reference.answer_to_batch(
  self,
  tvs: [Tv],
  sent: Int,
  not_before: Int?,
  confirmed: Bool,
) -> Text {
  if not_before is some(promised) and promised < sent { return "400 bad_request not_before" }
  for at, tv in tvs {
    if tvs[..at].has(tv) or not @plays.has(tv) { return "400 bad_request models[{at}]" }
    if not @is_doomed(tv) { return "409 not_stranded models[{at}]" }
  }

  if confirmed { return "200" }
  if sent < @today - 30 { return "409 unconfirmed sent_on" }
  for at, tv in tvs {
    is_before_all = @warned_on(tv) is some(first) and first > sent
    cuts_promise = @warnings.has((tv, sent))
      and @promises.get((tv, sent)) is some(promised)
      and not_before is some(given)
      and promised > given
    if @meets_lapse(tv, sent) or is_before_all or cuts_promise {
      return "409 unconfirmed models[{at}]"
    }
  }

  "200"
}

fn Reference.meets_lapse(self, tv: Tv, sent: Int) -> Bool {
  @lapsed.any(warning => warning.0 == tv and @lapse_days[warning] >= sent)
}

pub fn Reference.forget_warning(edit self, tv: Tv, sent: Int) {
  @warnings.retain(warning => warning != (tv, sent))
  @lapsed.retain(warning => warning != (tv, sent))
}

// Returns the status that a move gets, and a refusal's error and field.
pub fn Reference.answer_to_move(self, tvs: [Tv], from: Int, to: Int, confirmed: Bool) -> Text {
  if to > @today or to == from { return "400 bad_request to" }
  for at, tv in tvs {
    if tvs[..at].has(tv) or not @plays.has(tv) { return "400 bad_request models[{at}]" }
    if not @warnings.has((tv, from)) { return "409 not_warned models[{at}]" }
    if @warning_days(tv).has(to) { return "409 already_warned models[{at}]" }
    if @promises.get((tv, from)) is some(promised) and to > promised {
      return "409 after_promise models[{at}]"
    }
  }

  if confirmed or tvs.is_empty() { return "200" }
  if to < @today - 30 { return "409 unconfirmed to" }
  doubtful = tvs.find_where(tv => @meets_lapse(tv, to)) else return "200"
  "409 unconfirmed models[{doubtful}]"
}

pub fn Reference.move_warning(edit self, tv: Tv, from: Int, to: Int) {
  @forget_warning(tv, from)
  @warnings.push((tv, to))
  if @promises.swap_remove((tv, from)) is some(promised) { @promises[(tv, to)] = promised }
}

// A warning stands until the loss that it told of is called off, or has happened and been undone.
fn Reference.keeps_warnings(self, tv: Tv, before: Reference) -> Bool {
  @is_doomed(tv) and (before.can_play(tv, before.completed) or not @can_play(tv, @completed))
}

pub fn Reference.lapse_warnings(edit self, before: Reference) {
  lapsing = @warnings.filter(((tv, _)) => not @keeps_warnings(tv, before))
  for warning in lapsing { @lapse_days[warning] = @today }
  @lapsed = @lapsed + lapsing
  @warnings = @warnings.filter(((tv, _)) => @keeps_warnings(tv, before))
}

// A set of changes. Each retirement comes with its wanted day.
pub data Proposal {
  models: List<(Tv, List<Pair>)> = [],
  withdraw: List<Retirable> = [],
  retire: List<(Retirable, Int)> = [],
}

// Returns how things would stand after the set, supposing that it's accepted.
pub fn Reference.after(self, proposal: Proposal) -> Reference {
  var after = copy self
  for (tv, pairs) in proposal.models { after.plays[tv] = pairs }
  for one in proposal.withdraw { _ = after.wanted.swap_remove(one) }
  for (one, wanted) in proposal.retire { after.wanted[one] = wanted }
  after.lapse_warnings(self)
  after
}

// Returns the status that a trial gets, and a refusal's error and field.
pub fn Reference.answer_to_trial(self, proposal: Proposal) -> Text {
  tvs = proposal.models.map(((tv, _)) => tv)
  for at, tv in tvs {
    if tvs[..at].has(tv) { return "400 bad_request models[{at}]" }
  }

  named = proposal.withdraw + proposal.retire.map(((one, _)) => one)
  withdrawals = proposal.withdraw.size
  for at, one in named {
    field = if at < withdrawals { "withdraw[{at}]" } else { "retire[{at - withdrawals}]" }
    if named[..at].has(one) { return "400 bad_request {field}" }
    if @completed.has(one) { return "409 completed {field}" }
    if @wanted.has(one) { continue }
    if at < withdrawals { return "400 bad_request {field}" }
    if not @after(proposal).is_played(one) { return "409 not_played {field}" }
  }

  "200"
}

pub fn Reference.fate(self, tv: Tv) -> Text? {
  if not @plays.has(tv) { return none }
  if not @can_play(tv, @completed) { return "lost" }
  if @is_doomed(tv) { "stranded" } else { "safe" }
}

pub fn Reference.loses_notice(self, tv: Tv, after: Reference) -> Bool {
  @warned_on(tv) is not none and after.warned_on(tv) is none
}

// Counts the TVs for whose sake an engineer's request has to be confirmed.
pub fn Reference.models_to_confirm(self, after: Reference) -> Int {
  Tv.all.count(tv => {
    is_cut_off = @fate(tv) is some("stranded") and after.fate(tv) is some("lost")
    @loses_notice(tv, after) or (@warned_on(tv) is not none and is_cut_off)
  })
}
