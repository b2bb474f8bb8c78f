// A slow and obvious version of the service, written from SPEC.md and NOTES.md. It calls none of
// the real code. Day 0 is Monday 2027-03-01, and begins week 0.

pub const reference_settings: List<Text> = ["NOTICE_DAYS=5", "LOW_WEEKS=2", "LOW_VIEWERS=1"]

pub type Tv = ash | oak

// These are in the order that settles a tie between wanted dates.
pub table Retirable | kind: Str {
  dash              | "delivery"
  hls               | "delivery"
  mpeg2             | "format"
  vc1               | "format"
}

pub table Pair | format: Retirable | delivery: Retirable {
  mpeg2_dash   | :mpeg2            | :dash
  mpeg2_hls    | :mpeg2            | :hls
  vc1_dash     | :vc1              | :dash
  vc1_hls      | :vc1              | :hls
}

pub data Reference {
  today: Int = 0,
  plays: Map<Tv, List<Pair>> = Map(),
  wanted: Map<Retirable, Int> = Map(),
  completed: List<Retirable> = [],
  viewers: Map<(Tv, Int), Int> = Map(),  // by week
  warnings: List<(Tv, Int)> = [],        // those that haven't lapsed, with their days
}

fn Reference.can_play(self, tv: Tv, gone: [Retirable]) -> Bool {
  @plays[tv].any(pair => not gone.has(pair.format) and not gone.has(pair.delivery))
}

pub fn Reference.is_doomed(self, tv: Tv) -> Bool { not @can_play(tv, @wanted.keys() + @completed) }

pub fn Reference.is_played(self, retirable: Retirable) -> Bool {
  @plays.any(
    (_, pairs) => pairs.any(pair => pair.format == retirable or pair.delivery == retirable)
  )
}

pub fn Reference.order(self) -> List<Retirable> {
  Retirable.all.filter(one => @wanted.has(one)).sorted_by(one => @wanted[one])
}

// Tries every choice of the earlier retirements.
pub fn Reference.stranded_by(self, retirable: Retirable) -> List<Tv> {
  var choices: List<List<Retirable>> = [@completed]
  for earlier in @order() {
    if earlier == retirable { break }
    choices = choices + choices.map(gone => gone + [earlier])
  }

  Tv.all.filter(
    tv => choices.any(gone => @can_play(tv, gone) and not @can_play(tv, gone + [retirable]))
  )
}

// Supposes that a warning goes out today, and that every week from this one on is low.
fn Reference.is_ready_on(self, tv: Tv, day: Int) -> Bool {
  has_had_notice =
    day >= @today + 5 or @warnings.any(((warned, sent)) => warned == tv and day >= sent + 5)
  has_had_notice and [day / 7 - 1, day / 7 - 2].all(week => {
    week >= @today / 7 or (@viewers.get((tv, week)) is some(viewers) and viewers <= 1)
  })
}

pub fn Reference.earliest(self, retirable: Retirable) -> Int {
  var day = @today
  while day < @wanted[retirable] or not @stranded_by(retirable).all(tv => @is_ready_on(tv, day)) {
    day += 1
  }

  day
}

pub fn Reference.due(self) -> List<Tv> {
  soon = @order().filter(one => @wanted[one] - 5 - 14 <= @today)
  Tv.all.filter(tv => {
    not @warnings.any(((warned, _)) => warned == tv) and soon.any(one => @stranded_by(one).has(tv))
  })
}

pub fn Reference.lapse_warnings(edit self) {
  @warnings = @warnings.filter(((tv, _)) => @is_doomed(tv))
}
