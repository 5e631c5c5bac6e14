// POST /join, /login and /logout, and the join code.
import json
import tasks
import server/scenarios {
  Reply, anonymous, as_user, checkpoint, count_files_containing, run_command, start, wait,
}
import /src/main { with_server, with_settings }
import ./helpers { sign_up }

with scenarios

const right_code = "valley-team-2027"

const wrong_codes: List<Text?> = [
  none,
  `null`,
  `""`,
  `"valley-team-202"`,
  `"valley-team-2027 "`,
  `"valley-team-2027\u0000"`,
  `"Valley-Team-2027"`,
  `2027`,
  `["valley-team-2027"]`,
]

// `code` is JSON, or none to leave it out.
fn join(name: Str, code: Str?) -> Reply {
  fields = "\"name\": \"{name}\", \"password\": \"{name} password\""
  extra = if code is some(sent) { ", \"code\": {sent}" } else { "" }
  anonymous().post("/join", "\{{fields}{extra}\}")
}

fn log_in(name: Str) -> Reply {
  anonymous().post("/login", "name={name}&password={name}+password", :form)
}

test "nobody joins under an email address, by which no supervisor could find them" {
  with_server(() => {
    refused = anonymous().post("/join", `{"name": "bo@example.org", "password": "a long password"}`)
    expect refused.status() == 400 and refused.text_at("field") == "name"
  })
}

test "logging out ends that session and no other, even after a restart" {
  with_server(() => {
    first = sign_up("sue")
    second = as_user("sue").with_login(log_in("sue"))
    _ = first.post("/logout", "")
    expect first.get("/surveys").status() == 401 and second.get("/surveys").status() == 200

    start([])
    expect first.get("/surveys").status() == 401 and second.get("/surveys").status() == 200
  })
}

test "without a join code, any code is ignored" {
  with_server(() => {
    for at, code in wrong_codes {
      expect not join("user{at}", code).text_at("token").is_empty()
    }
  })
}

test "a join code keeps strangers out, hides which names are taken, and is shown nowhere" {
  with_server(() => {
    sue = sign_up("sue")
    since = checkpoint()
    start(["JOIN_CODE={right_code}"])
    expect log_in("sue").status() == 200 and sue.get("/surveys").status() == 200
    for code in wrong_codes {
      (free, taken) = (join("ian", code), join("sue", code))
      expect free.status() == 403 and taken.status() == 403 and free.body == taken.body
      expect not free.contains(right_code)
    }

    expect log_in("ian").status() == 401
    joined = join("ian", json.quote(right_code))
    expect as_user("ian").with_login(joined).get("/surveys").status() == 200
    by_form = anonymous().post("/join", "name=ana&password=ana+password&code={right_code}", :form)
    expect by_form.status() == joined.status()
    expect not joined.contains(right_code) and since.places_reached(right_code) == []
    expect count_files_containing(right_code) == 0
  })
}

test "wrong codes use up the limit on sign-ups, even if they're sent at once" {
  with_settings(["JOIN_CODE={right_code}"], () => {
    _ = join("sue", json.quote(right_code)).text_at("token")
    statuses = tasks
      .map_index(10, _ => List.filled_by(61, _ => join("ian", `"a guess"`).status()))
      .flat_map(some_statuses => some_statuses)
    expect statuses.count(status => status == 403) == 599
    expect statuses.count(status => status == 429) == 11
    expect join("ian", json.quote(right_code)).status() == 429

    wait(1m)
    expect not join("ian", json.quote(right_code)).text_at("token").is_empty()
  })
}

// A scene takes an empty setting as unset, so test/service.py tries that one.
test "the service doesn't start with a join code of under 12 characters" {
  code = each(" ", "short", "eleven-long", "ééééééééééé")
  with_settings(["JOIN_CODE={code}"], autostart: false, () => {
    refused = run_command("")
    expect refused.exit_code == 2
    expect refused.stderr.contains("JOIN_CODE: must have at least 12 characters")
    expect code.is_blank() or not refused.stderr.contains(code)

    start(["JOIN_CODE=twelve-chars"])
    expect join("sue", none).status() == 403
  })
}
