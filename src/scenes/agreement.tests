// The server's whole replies are compared with a plain reference. One test generates all of its
// actions, and each of the others aims at a situation which that one seldom reaches.
import server/scenarios
import /src/reference { Pair, Retirable, Tv }
import ./helpers/actions {
  Action, Batch, Changes, compare_with_reference, Correction, Pairs, Small,
}

with scenarios

type Actions = List<Action> where it.size <= 16

test "the server agrees with a plain reference" (ash: Pairs, oak: Pairs, actions: Actions) {
  set_time_limit(5m)
  compare_with_reference(ash, oak, actions)
}

// Generated actions seldom undo just the record that a clearance rests on.
test "the server agrees with the reference as records are taken back" {
  compare_with_reference(
    [:mpeg2_hls, :vc1_dash],
    [:vc1_dash],
    [
      // Clear vc1, and then take away its notice, and its run.
      :warn(:ash, 8),
      :warn(:oak, 6),
      :warn(:oak, 1),
      :take_back_warning(:oak, true),
      :complete(:vc1),
      :take_back_warning(:oak, true),
      :take_back_warning(:oak, true),
      :warn(:oak, 5),
      :take_back_count(:oak, false),
      :complete(:vc1),
      :take_back_count(:oak, true),
      // Lapse both models' warnings, take one back, and record the other again.
      :withdraw(:vc1),
      :remove_model(:oak),
      :take_back_warning(:oak, false),
      :plan(:vc1, 6),
      :warn(:ash, 8),
      :remove_model(:oak),
      :warn(:oak, 0),
      :count(:oak, true, true),
      // Carry out the rest, once a busy week has been corrected.
      :plan(:vc1, 5),
      :pass(7),
      :count(:ash, true, false),
      :complete(:vc1),
      :count(:ash, true, true),
      :complete(:vc1),
      :complete(:hls),
      :complete(:mpeg2),
    ],
  )
}

type Lists = List<Pairs> where it.size <= 4

// Generated actions seldom get as far as taking a model's last combination.
test "the server agrees with the reference as a stranded model's list is edited" (lists: Lists) {
  set_time_limit(5m)
  stranding: List<Action> = [:warn(:ash, 8), :complete(:mpeg2)]
  edits = lists.map(pairs => Action.list_model(:ash, pairs))
  compare_with_reference([:mpeg2_dash], [:vc1_dash], stranding + edits)
}

type Batches = List<Batch> where it.size <= 5

// Generated actions seldom warn a model whose warnings have lapsed.
test "the server agrees with the reference on batches after a lapse" (
  before: Batches,
  after: Batches,
) {
  set_time_limit(5m)
  lapsing: List<Action> = [:warn(:oak, 2), :withdraw(:vc1), :plan(:vc1, 5), :pass(3)]
  compare_with_reference(
    [:mpeg2_dash],
    [:vc1_dash],
    before.map(batch => Action.send(batch)) + lapsing + after.map(batch => Action.send(batch)),
  )
}

// Generated warnings seldom land just by the day of a lapse. A later withdrawal, which has nothing
// to lapse, doesn't change that day.
test "the server agrees with the reference on each day around a lapse" {
  var actions: List<Action> = [:warn(:oak, 6)]
  actions += match each("withdrawal", "set", "list", "regained") {
    "withdrawal" => [:withdraw(:vc1), :plan(:vc1, 5)]
    "set" => [:change(Changes { withdraw: [:vc1], confirmed: true }), :plan(:vc1, 5)]
    "list" => [:withdraw(:mpeg2), :list_model(:oak, [:mpeg2_dash]), :list_model(:oak, [:vc1_dash])]
    else => [:complete(:vc1), :list_model(:oak, [:mpeg2_dash])]
  }

  actions += [:pass(3), :withdraw(:vc1), :plan(:vc1, 5)]
  days_ago: Small = each(2, 3, 4)
  actions += if each(true, false) {
    [:send(Batch { tvs: [:oak], days_ago, confirmed: false })]
  } else {
    [
      :warn(:oak, 0),
      :move(Correction {
        tvs: [:oak],
        which: 1,
        days_ago: days_ago + 1,
        is_month_old: false,
        confirmed: false,
      }),
    ]
  }

  compare_with_reference([:mpeg2_dash], [:vc1_dash], actions)
}

// The second batch is for the first one's day, or a day on either side of it. Its promise is the
// same as the first one's, or earlier, or later.
test "the server agrees with the reference on a batch that meets a standing warning" {
  first = Batch { tvs: [:oak], days_ago: 3, confirmed: false, promise: each(none, some(3)) }
  second = Batch {
    tvs: [:ash, :oak],
    days_ago: each(2, 3, 4),
    confirmed: false,
    promise: each(none, some(2), some(3), some(4)),
  }

  compare_with_reference([:mpeg2_dash], [:vc1_dash], [:send(first), :send(second)])
}

// Generated actions seldom get as far as completing a retirement that a promise holds up.
test "the server agrees with the reference as promised dates pass" (batches: Batches, days: Small) {
  set_time_limit(5m)
  sending = batches.map(batch => Action.send(Batch { ..batch, tvs: [:oak], confirmed: true }))
  completing: List<Action> = [
    :pass(days),
    :count(:oak, true, true),
    :complete(:hls),
    :complete(:vc1),
  ]
  compare_with_reference([:mpeg2_dash], [:vc1_hls], sending + completing)
}

type Corrections = List<Correction> where it.size <= 8

// Generated actions seldom find a mailing to move, among lapsed warnings and promised dates.
test "the server agrees with the reference as mailings are moved" (
  batches: Batches,
  corrections: Corrections,
) {
  set_time_limit(5m)
  lapsing: List<Action> = [:warn(:oak, 2), :withdraw(:vc1), :plan(:vc1, 5), :pass(4)]
  sending = ([Batch { tvs: [], days_ago: 3, confirmed: true, promise: 2 }] + batches).map(
    batch => Action.send(Batch { ..batch, tvs: [:ash, :oak], confirmed: true })
  )

  moving = corrections.map(correction => Action.move(correction))
  compare_with_reference([:mpeg2_dash], [:vc1_dash], lapsing + sending + moving)
}

type Sets = List<Changes> where it.size <= 6

// Generated actions seldom send a set while models have notice to lose, or have lost playback.
test "the server agrees with the reference on sets that meet warned models" (
  is_ash_lost: Bool,
  sets: Sets,
) {
  set_time_limit(5m)
  promise = Batch { tvs: [:oak], days_ago: 2, confirmed: true, promise: 8 }
  var actions: List<Action> = [:warn(:ash, 8), :send(promise)]
  if is_ash_lost { actions.push(:complete(:mpeg2)) }
  compare_with_reference([:mpeg2_dash], [:vc1_dash], actions + sets.map(set => Action.change(set)))
}

test "the server agrees with the reference as a set takes a warned model from any fate to any other" {
  // ash plays mpeg2 and is lost, and oak plays vc1 and is stranded.
  changes = Changes {
    models: [(each(Tv.all), [each(Pair.mpeg2_hls, :vc1_dash)])],
    withdraw: each([], [Retirable.vc1]),
    confirmed: each(true, false),
  }

  compare_with_reference(
    [:mpeg2_dash],
    [:vc1_dash],
    [:warn(:ash, 8), :warn(:oak, 1), :complete(:mpeg2), :change(changes)],
  )
}

test "the server agrees with the reference as one request takes a warned model to any other fate" {
  // ash plays mpeg2 and is lost, and oak plays vc1 and is stranded, unless that's withdrawn first.
  var actions: List<Action> = [:warn(:ash, 8), :warn(:oak, 1), :complete(:mpeg2)]
  if each(true, false) { actions.push(:withdraw(:vc1)) }
  actions.push(:list_model(each(Tv.all), [each(Pair.all)]))
  actions.push(:withdraw(each(Retirable.all)))
  compare_with_reference([:mpeg2_dash], [:vc1_dash], actions)
}
