// Takes the same actions on the server and on the reference in src/reference.tests, and expects the
// same replies from both.
import server/scenarios { Reply, day, kill, start, wait }
import /src/expected { expected_outcome, expected_plan, expected_report, expected_warnings, on }
import /src/reference { Pair, Proposal, Reference, reference_settings, Retirable, Tv }
import ./clients {
  analyst, complete, engineer, move_mailing, plan_retirement, post_counts, put_model, save_set,
  set_body, support, try_set, warn, withdraw_retirement,
}
import ./fixtures { with_settings }
import ./replies { expect_refused_for, refusal }

pub type Small = Int where 0 <= it <= 8
pub type Pairs = List<Pair> where 1 <= it.size <= 3

pub type Tvs = List<Tv> where it.size <= 2

// A batch of warnings. If it's a month old, it was sent 27 days earlier still, which is on either
// side of 30 days ago. `promise` counts in steps of two days, from two days before it was sent.
pub data Batch {
  tvs: Tvs,
  days_ago: Small,
  is_month_old: Bool = false,
  confirmed: Bool,
  promise: Small? = none,
}

// A move of a mailing. It's from the day of one of oak's warnings, which `which` picks, or from
// today if oak has none. It's to `days_ago` days before tomorrow, or 27 days earlier still if it's
// a month old.
pub data Correction { tvs: Tvs, which: Small, days_ago: Small, is_month_old: Bool, confirmed: Bool }

pub type Listings = List<(Tv, Pairs)> where it.size <= 2
pub type Withdrawals = List<Retirable> where it.size <= 2
pub type Plannings = List<(Retirable, Small)> where it.size <= 2

pub data Changes {
  models: Listings = [],
  withdraw: Withdrawals = [],
  retire: Plannings = [],
  confirmed: Bool = false,
}

pub type Action =
  | list_model(Tv, Pairs)
  | remove_model(Tv)
  | plan(Retirable, Small)
  | withdraw(Retirable)
  | complete(Retirable)
  | change(Changes)  // a trial, and then a save
  | count(Tv, is_last_week: Bool, is_low: Bool)
  | take_back_count(Tv, is_last_week: Bool)
  | warn(Tv, days_ago: Small)  // a confirmed batch of one
  | send(Batch)
  | move(Correction)
  | take_back_warning(Tv, is_first: Bool)
  | pass(days: Small)
  | crash

// `ash` and `oak` are what those two models play at the start.
pub fn compare_with_reference(ash: Pairs, oak: Pairs, actions: [Action]) {
  with_settings(reference_settings, () => {
    // Start with plenty planned and counted, so that a few actions can clear a retirement.
    var reference = Reference {}
    act(edit reference, :list_model(:ash, ash))
    act(edit reference, :list_model(:oak, oak))
    for one in [Retirable.mpeg2, :vc1, :hls] { act(edit reference, :plan(one, 4)) }
    for tv in Tv.all {
      for is_last_week in [true, false] { act(edit reference, :count(tv, is_last_week, true)) }
    }

    for action in actions {
      act(edit reference, action)
      expect_same_replies(reference)
    }
  })
}

// Takes the action on both the server and the reference, and expects them to agree on its outcome.
fn act(edit reference: Reference, action: Action) {
  before = copy reference
  match action {
    :list_model(tv, pairs) => {
      proposal = Proposal { models: [(tv, List.filled_by(pairs.size, i => pairs[i]))] }
      listed = confirm_if_asked(reference, proposal, confirmed => {
        put_model(tv.name, plays_text(pairs), confirmed)
      })

      expect listed.status() == if reference.plays.has(tv) { 200 } else { 201 }
      reference.plays[tv] = pairs
    }
    :remove_model(tv) => {
      has_records = not reference.warning_days(tv).is_empty()
        or reference.viewers.keys().any(((counted, _)) => counted == tv)
      expected = if has_records { 409 } else if reference.plays.has(tv) { 204 } else { 404 }
      expect engineer().delete("/models/{tv}").status() == expected
      if not has_records { _ = reference.plays.swap_remove(tv) }
    }
    :plan(one, when) => {
      wanted = wanted_day(when)
      expected = if reference.wanted.has(one) {
        200
      } else if reference.is_played(one) and not reference.completed.has(one) {
        201
      } else {
        409
      }

      expect plan_retirement("{one.kind}/{one}", on(wanted)).status() == expected
      if expected != 409 { reference.wanted[one] = wanted }
    }
    :withdraw(one) => {
      expected = if reference.wanted.has(one) {
        204
      } else if reference.completed.has(one) {
        409
      } else {
        404
      }

      withdrawn = confirm_if_asked(reference, Proposal { withdraw: [one] }, confirmed => {
        withdraw_retirement("{one.kind}/{one}", confirmed)
      })

      expect withdrawn.status() == expected
      _ = reference.wanted.swap_remove(one)
    }
    :complete(one) => {
      is_cleared = reference.wanted.has(one) and reference.earliest(one) == reference.today
      expected = if is_cleared {
        200
      } else if reference.wanted.has(one) or reference.completed.has(one) {
        409
      } else {
        404
      }

      expect complete("{one.kind}/{one}").status() == expected
      if is_cleared {
        _ = reference.wanted.swap_remove(one)
        reference.completed.push(one)
      }
    }
    :change(changes) => send_changes(edit reference, changes)
    :count(tv, is_last_week, is_low) => {
      week = reference.today / 7 - if is_last_week { 1 } else { 2 }
      viewers = if is_low { 1 } else { 2 }
      expected = if reference.plays.has(tv) { 200 } else { 400 }
      expect post_counts(on(week * 7), [(tv.name, viewers)]).status() == expected
      if expected == 200 { reference.viewers[(tv, week)] = viewers }
    }
    :take_back_count(tv, is_last_week) => {
      week = reference.today / 7 - if is_last_week { 1 } else { 2 }
      expected = if reference.viewers.has((tv, week)) { 204 } else { 404 }
      expect analyst().delete("/models/{tv}/counts/{on(week * 7)}").status() == expected
      _ = reference.viewers.swap_remove((tv, week))
    }
    :warn(tv, days_ago) =>
      send_batch(edit reference, Batch { tvs: [tv], days_ago, confirmed: true })
    :send(batch) => send_batch(edit reference, batch)
    :move(correction) => send_correction(edit reference, correction)
    :take_back_warning(tv, is_first) => {
      days = reference.warning_days(tv)
      sent = (if is_first { days.min() } else { days.max() }) else reference.today
      expected = if days.is_empty() { 404 } else { 204 }
      expect support().delete("/models/{tv}/warnings/{on(sent)}").status() == expected
      reference.forget_warning(tv, sent)
      _ = reference.promises.swap_remove((tv, sent))
    }
    :pass(days) => {
      wait(days * day)
      reference.today += days
    }
    :crash => {
      kill()
      start([])
    }
  }

  reference.lapse_warnings(before)
}

// Sends an engineer's request unconfirmed. If the reference says that has to be refused, expects it
// to be, and sends it again confirmed.
fn confirm_if_asked(reference: Reference, proposal: Proposal, send: fn(Bool?) -> Reply) -> Reply {
  unconfirmed = send(none)
  count = reference.models_to_confirm(reference.after(proposal))
  if count == 0 { return unconfirmed }
  expect_refused_for(unconfirmed, count)
  expect_same_replies(reference)
  send(true)
}

fn plays_text(pairs: [Pair]) -> Text {
  pairs.map(pair => "{pair.format}/{pair.delivery}").join(" ")
}

fn wanted_day(when: Small) -> Int {
  if when < 6 { when - 5 } else { when * 3 }
}

fn send_changes(edit reference: Reference, changes: Changes) {
  proposal = Proposal {
    models: changes.models.map(((tv, pairs)) => (tv, List.filled_by(pairs.size, i => pairs[i]))),
    withdraw: changes.withdraw,
    retire: changes.retire.map(((one, when)) => (one, wanted_day(when))),
  }

  body = set_body(
    proposal.models.map(((tv, pairs)) => "{tv} {plays_text(pairs)}"),
    proposal.withdraw.map(one => "{one.kind}/{one}"),
    proposal.retire.map(((one, wanted)) => "{one.kind}/{one} {on(wanted)}"),
    changes.confirmed,
  )

  tried = try_set(body)
  expect refusal(tried) == reference.answer_to_trial(proposal)
  expect_same_replies(reference)

  (saved, after) = (save_set(body), reference.after(proposal))
  if tried.status() == 200 {
    expect tried.body == expected_outcome(reference, after)
    count = reference.models_to_confirm(after)
    if not changes.confirmed and count > 0 { return expect_refused_for(saved, count) }

    reference = after
  }

  expect saved.status() == tried.status() and saved.body == tried.body
}

fn send_batch(edit reference: Reference, batch: Batch) {
  sent = reference.today - batch.days_ago - if batch.is_month_old { 27 } else { 0 }
  not_before = batch.promise.map(steps => sent - 2 + 2 * steps)
  expected = reference.answer_to_batch(batch.tvs, sent, not_before, batch.confirmed)
  models: List<Text> = batch.tvs.map(tv => "{tv}")
  expect refusal(warn(on(sent), models, batch.confirmed, not_before.map(promised => on(promised))))
    == expected
  if expected != "200" { return }
  for tv in batch.tvs {
    reference.forget_warning(tv, sent)
    reference.warnings.push((tv, sent))
    if not_before is some(promised) { reference.promises[(tv, sent)] = promised }
  }
}

fn send_correction(edit reference: Reference, correction: Correction) {
  days = reference.warning_days(:oak)
  from = if days.is_empty() { reference.today } else { days[correction.which % days.size] }
  to = reference.today + 1 - correction.days_ago - if correction.is_month_old { 27 } else { 0 }
  expected = reference.answer_to_move(correction.tvs, from, to, correction.confirmed)
  models: List<Text> = correction.tvs.map(tv => "{tv}")
  reply = move_mailing(on(from), on(to), models, correction.confirmed)
  expect refusal(reply) == expected
  if expected != "200" { return }
  expect reply.int_at("moved") == models.size
  for tv in correction.tvs { reference.move_warning(tv, from, to) }
}

fn expect_same_replies(reference: Reference) {
  expect support().get("/plan").body == expected_plan(reference)
  for one in Retirable.all {
    report = support().get("/plan/{one.kind}/{one}")
    if reference.wanted.has(one) {
      expect report.body == expected_report(reference, one)
    } else {
      expect report.status() == 404
    }
  }

  for tv in reference.plays.keys() {
    listed = support().get("/models/{tv}/warnings")
    expect listed.json_at("warnings") == expected_warnings(reference, tv)
  }
}
