// The terms: how a start is given them, and when it saves them.
import tasks
import server/scenarios {
  anonymous, checkpoint, kill, listen_at, power_loss, run_command, send_sigterm, set_disk_fault,
  start,
}
import ./helpers/clients { complete, put_model, support, try_set, warn }
import ./helpers/fixtures { set_up_mpeg2, with_server, with_settings }
import ./helpers/replies { plan_lines }

with scenarios

// A scene's variables carry over to its later starts, so this first empties the terms' own.
fn restart_with(terms: List<Text>) {
  left_out: List<Text> = ["NOTICE_DAYS=", "LOW_WEEKS=", "LOW_VIEWERS="]
  start(left_out + terms)
}

// Returns the days of notice, the low weeks and the low viewers.
fn terms_in_use() -> List<Int> {
  plan = support().get("/plan")
  ["notice_days", "low_weeks", "low_viewers"].map(term => plan.int_at("terms.{term}"))
}

test "the terms come from the settings" {
  terms: List<Text> = ["NOTICE_DAYS=7", "LOW_WEEKS=2", "LOW_VIEWERS=0"]
  with_settings(terms, () => {
    expect support().get("/plan").json_at("terms")
      == `{"notice_days":7,"low_weeks":2,"low_viewers":0}`
  })
}

test "a restart that leaves out the notice doesn't shorten it" {
  with_settings(["NOTICE_DAYS=180"], () => {
    set_up_mpeg2(["oak"], today: "2027-01-06")
    expect warn("2026-09-28", ["oak"], confirmed: true).status() == 200
    expect plan_lines() == ["mpeg2 2027-03-27 [notice]"]

    restart_with([])
    expect terms_in_use() == [180, 4, 100] and plan_lines() == ["mpeg2 2027-03-27 [notice]"]
    expect complete("format/mpeg2").status() == 409

    restart_with(["NOTICE_DAYS=95"])
    expect plan_lines() == ["mpeg2 2027-01-06 []"]
    restart_with([])
    expect terms_in_use() == [95, 4, 100]
  })
}

test "each term is remembered by itself, and a start that's refused changes none" {
  with_settings(["LOW_WEEKS=8", "LOW_VIEWERS=10"], () => {
    restart_with(["LOW_VIEWERS=0"])
    expect terms_in_use() == [90, 8, 0]

    send_sigterm()
    expect run_command("NOTICE_DAYS=30 LOW_WEEKS=0").exit_code == 2
    restart_with([])
    expect terms_in_use() == [90, 8, 0]
  })
}

type Term = Int where 1 <= it <= 104  // Any of the three can be this.

// A setting that the server refuses, before or after it has opened its data.
table Slip     | setting: Str                                | exit_code: Int {
  bad_term     | "LOW_VIEWERS=-1"                            | 2
  shared_token | "SUPPORT_TOKENS=sam:token-of-eve-for-tests" | 2
  bad_hosts    | "HOSTS=https://example.com"                 | 2
  port_in_use  | "PORT=8099"                                 | 1
}

data Start { notice_days: Term?, low_weeks: Term?, low_viewers: Term?, slip: Slip? }
type Starts = List<Start> where it.size <= 5

test "a term is the last one that a start was given, unless that was refused" (starts: Starts) {
  set_time_limit(5m)
  with_server(() => {
    listen_at("another program", 8099)
    var expected: List<Int> = [90, 4, 100]
    for one in starts {
      given = [one.notice_days, one.low_weeks, one.low_viewers]
      var variables = List<Text>()
      for at, name in ["NOTICE_DAYS", "LOW_WEEKS", "LOW_VIEWERS"] {
        value = given[at] else continue
        variables.push("{name}={value}")
        if one.slip is none { expected[at] = value }
      }

      if one.slip is some(slip) {
        kill()
        expect run_command("{variables.join(" ")} {slip.setting}").exit_code == slip.exit_code
      } else {
        restart_with(variables)
        expect terms_in_use() == expected
        power_loss()
      }

      restart_with([])
      expect terms_in_use() == expected
    }
  })
}

test "on a slow disk, a start goes by its terms from its first reply, and keeps them" {
  with_server(() => {
    set_up_mpeg2(["oak"], today: "2027-01-06")
    expect warn("2026-09-28", ["oak"], confirmed: true).status() == 200
    expect plan_lines() == ["mpeg2 2027-01-06 []"]

    kill()
    set_disk_fault(:slow(200ms))
    restart_with(["NOTICE_DAYS=180"])
    match each("plan", "completion", "health", "stranger") {
      "plan" => expect plan_lines() == ["mpeg2 2027-03-27 [notice]"]
      "completion" => expect complete("format/mpeg2").status() == 409
      "health" => expect anonymous().get("/healthz").status() == 200
      else => expect anonymous().get("/plan").status() == 401
    }

    power_loss()
    set_disk_fault(:ok)
    restart_with([])
    expect terms_in_use() == [180, 4, 100]
  })
}

test "a start that can't save its terms exits without answering" {
  with_server(() => {
    send_sigterm()
    set_disk_fault(:full)
    refused = run_command("NOTICE_DAYS=1")
    expect refused.exit_code == 1 and refused.stdout == ""
    expect refused.stderr.contains("the terms can't be saved")

    set_disk_fault(:ok)
    restart_with([])
    expect terms_in_use() == [90, 4, 100]
  })
}

test "a start that's stopped as it saves its terms shuts down cleanly" {
  with_server(() => {
    kill()
    set_disk_fault(:slow(200ms))
    restart_with(["NOTICE_DAYS=180"])
    since = checkpoint()
    send_sigterm()
    expect since.exit_codes() == [0]

    set_disk_fault(:ok)
    restart_with([])
    expect terms_in_use() == [180, 4, 100]
  })
}

test "whatever fails as it starts, the server answers only by its terms" {
  with_server(() => {
    kill()
    (first, second) = simulate(() => {
      restart_with(["NOTICE_DAYS=180"])
      tasks.all(() => support().get("/plan"), () => try_set(`{}`))
    })

    if first.end is :status(200) { expect first.int_at("terms.notice_days") == 180 }
    if second.end is :status(200) { expect second.int_at("plan.terms.notice_days") == 180 }
    expect terms_in_use() == [180, 4, 100]
  })
}

test "a full disk doesn't stop a start that changes no term" {
  with_settings(["NOTICE_DAYS=180"], () => {
    set_disk_fault(:full)
    restart_with(each(["NOTICE_DAYS=180"], []))
    expect terms_in_use() == [180, 4, 100]
    expect put_model("oak", "mpeg2/hls").status() == 507
  })
}

type Stop = sigterm | kill | power_loss
type Writes = Int where 0 <= it <= 8
type History = List<(Writes, Stop)> where 1 <= it.size <= 4

// Whether the store can be written on a full disk depends on what's in its journal.
test "after any writes and stops, a full disk doesn't stop a start that changes no term" (
  history: History,
  is_term_given: Bool,
) {
  set_time_limit(5m)
  with_settings(["NOTICE_DAYS=180"], () => {
    for run, (writes, stop) in history {
      if run > 0 { start([]) }
      for model in 0..writes {
        expect put_model("tv{run}-{model}", "mpeg2/hls").status() == 201
      }

      match stop {
        :sigterm => send_sigterm()
        :kill => kill()
        :power_loss => power_loss()
      }
    }

    set_disk_fault(:full, optional: true)
    restart_with(if is_term_given { ["NOTICE_DAYS=180"] } else { [] })
    expect terms_in_use() == [180, 4, 100]
  })
}
