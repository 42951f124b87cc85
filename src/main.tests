// These tests run the real main on a simulated network, disk and clock.
import random
import tasks
import time
import server/scenarios {
  checkpoint, move_clock, power_loss, send_sigterm, set_disk_fault, start, wait, write_bytes,
}
import ./term { Term }

with scenarios

const token = "a-token-just-for-these-tests"

fn with_server(scenario: fn()) {
  scenarios.run(
    main,
    settings: ["--listen", "127.0.0.1:8090", "INSTRUCTOR_TOKEN={token}"],
    scenario,
  )
}

// Sends a request on the named connection, which stays open. Returns the reply, which is empty if
// there wasn't one.
fn send(connection: Str, request: Str) -> Text {
  write_bytes(connection, "{request}\n", 10s).bytes().utf8_lossy().trim_end()
}

fn sign_in(connection: Str) { expect send(connection, "LOGIN {token}") == "OK signed in" }

// Announces Ana with Caro, while Beto and Dani are late.
fn begin_day(connection: Str) {
  sign_in(connection)
  for name in "Ana Beto Caro Dani".words() { _ = send(connection, "ENROLL {name} 3 yes") }
  for request in ["APART ana beto", "OPEN", "HERE ana caro", "PROPOSE", "ANNOUNCE"] {
    expect send(connection, request).contains("OK ")
  }
}

test "the roster survives a power failure" {
  with_server(() => {
    sign_in("before")
    expect send("before", "ENROLL José 3 yes") == "OK enrolled José"
    power_loss()
    start([])
    sign_in("after")
    expect send("after", "ENROLL jose 1 no") == "ERR already-enrolled: José is on the roster"
    expect send("after", "ROSTER") == "  José: skill 3, brings a laptop\nOK 1 student"
  })
}

test "the instructor can sign in with a token of several words" {
  phrase = "cuatro palabras muy secretas"
  scenarios.run(main, settings: ["--listen", "127.0.0.1:8090", "INSTRUCTOR_TOKEN={phrase}"], () => {
    expect send("console", "LOGIN {phrase}") == "OK signed in"
    expect send("stranger", "LOGIN cuatro").starts_with("ERR wrong-token")
  })
}

test "the console forgives case, spacing and typos" {
  with_server(() => {
    sign_in("console")
    expect send("console", "\r\n  enroll  Ana 2 NO\r") == "OK enrolled Ana"
    expect send("console", "ENROL Beto") == "ERR unknown-command: try HELP"
    expect send("console", "ENROLL Beto") == "ERR usage: ENROLL name skill yes|no"
    expect send("console", "ENROLL Beto 6 no") == "ERR bad-value: expected a skill from 1 to 5"
    expect send("console", "ENROLL Beto 5 maybe") == "ERR bad-value: expected yes or no"
    expect send("console", "HELP").contains("  ENROLL name skill yes|no ")
  })
}

test "a line that isn't UTF-8 is refused, which closes only a stranger's connection" {
  refusal = "ERR bad-value: expected text in UTF-8\n"
  with_server(() => {
    sign_in("console")
    expect write_bytes("console", concat(["HERE Jos", [0xE9], "\n"]), 1s).bytes() == refusal
    expect send("console", "ROSTER") == "OK 0 students"

    reply = write_bytes("stranger", [0xFF, '\n'], 1s)
    expect reply.bytes() == refusal and reply.is_closed()
  })
}

test "QUIT, or a line that's too long, closes the connection" {
  with_server(() => {
    quit = write_bytes("polite", "QUIT\nHELP\n", 1s)
    expect quit.bytes() == "OK bye\n" and quit.is_closed()

    flood = write_bytes("rude", "a".repeat(20_000) + "\n", 1s)
    expect flood.bytes() == "ERR too-long: a line may have 16384 bytes\n" and flood.is_closed()
  })
}

test "a shutdown doesn't wait for an idle client" {
  with_server(() => {
    sign_in("console")
    expect send("console", "ROSTER") == "OK 0 students"
    since = checkpoint()
    send_sigterm()
    expect since.exit_codes() == [0]
    expect checkpoint().at - since.at < 1000
  })
}

test "a stranger who is refused is cut off, and their later lines aren't run" {
  (request, refusal) = each(
    ("ROSTER", "not-signed-in"),
    ("REQUESTS", "not-signed-in"),
    ("PLAN", "not-signed-in"),
    ("DAYS", "not-signed-in"),
    ("DAY 1", "not-signed-in"),
    ("REGISTER", "not-signed-in"),
    ("AMEND 1 MARK ana late", "not-signed-in"),
    ("ENROLL Eve 1 no", "not-signed-in"),
    ("RENAME ana Zoe", "not-signed-in"),
    ("LOGIN guess", "wrong-token"),
    ("EHLO mail", "unknown-command"),
  )
  with_server(() => {
    reply = write_bytes("stranger", "{request}\nLOGIN {token}\nENROLL Eve 1 no\n", 1s)
    expect reply.bytes().starts_with("ERR {refusal}:") and reply.is_closed()
    sign_in("console")
    expect send("console", "ROSTER") == "OK 0 students"
  })
}

test "only the instructor may stay idle for hours" {
  with_server(() => {
    sign_in("console")
    _ = send("stranger", "HELP")
    wait(4h)
    expect send("console", "ROSTER") == "OK 0 students"
    expect write_bytes("stranger", "", 1s).is_closed()
  })
}

test "after a power failure, requests still hold, and anyone can read the board" {
  with_server(() => {
    begin_day("before")
    power_loss()
    start([])
    sign_in("after")
    expect send("after", "HERE beto") == "  FLAGGED: Beto\nOK 3 here"
    expect send("student", "BOARD")
      .starts_with("  desk 1: Ana (lead) + Caro\n  please see the instructor: Beto\nOK groups")
  })
}

test "a forgotten laptop is remembered through a power failure" {
  with_server(() => {
    begin_day("before")
    for request in ["LAPTOP caro no", "LAPTOP ana no", "LEFT ana"] { _ = send("before", request) }
    power_loss()
    start([])
    sign_in("after")
    expect send("after", "HERE ana") == "  FLAGGED: Ana, Caro\nOK 2 here"
  })
}

test "a stranger is told the same, whatever the reason that a student is flagged" {
  reason = each("APART ana dani", "APART dani caro", "PIN ana caro")
  with_server(() => {
    begin_day("console")
    for request in [reason, "HERE dani"] { expect send("console", request).contains("OK ") }

    expect send("student", "BOARD") == """
        desk 1: Ana (lead) + Caro
        please see the instructor: Dani
      OK groups for 2027-03-01
      """
    for request in ["REQUESTS", "PLAN", "ALLOW ana dani", "APART dani caro", "PIN ana dani"] {
      expect send("student who sends {request}", request)
        == "ERR not-signed-in: only the instructor may do that, so LOGIN first"
    }
  })
}

test "a day's time together carries on through a restart" {
  with_server(() => {
    begin_day("before")
    move_clock(10m)
    expect send("before", "LEAD caro").ends_with("OK Caro leads")
    power_loss()
    start([])
    move_clock(10m)
    sign_in("after")
    expect send("after", "CLOSE").starts_with("  Ana + Caro (lead): 20 min, counts\n")
  })
}

fn move_clock_to(bogota_time: Str) {
  move_clock((time.parse("{bogota_time}:00-05:00") else panic("it's a time")) - Clock.now())
}

test "the day's clock stops when class ends, even if the server is down" {
  is_down_overnight = each(false, true)
  with_server(() => {
    start(["--listen", "127.0.0.1:8090", "--class-ends", "16:00"])
    move_clock_to("2027-03-02T07:59")
    begin_day("before")
    move_clock_to("2027-03-02T15:57")
    expect send("before", "HERE dani").ends_with("OK 3 here")
    if is_down_overnight { power_loss() }
    move_clock_to("2027-03-03T07:00")
    if is_down_overnight { start([]) }
    sign_in("after")
    expect send("after", "CLOSE") == """
        Ana (lead) + Caro: 480 min, counts
        Ana (lead) + Dani: 2 min, too short to count
        Caro + Dani: 2 min, too short to count
      OK closed 2027-03-02, and recorded 1 partnership
      """
  })
}

test "a change that can't be saved isn't shown" {
  with_server(() => {
    begin_day("console")
    set_disk_fault(:full)
    expect send("console", "HERE dani") == "ERR not-saved: nothing changed, so try again"
    expect not send("student", "BOARD").contains("Dani")
    set_disk_fault(:ok)
    expect send("console", "HERE dani") == "  desk 1: Ana (lead) + Caro + Dani\nOK 3 here"
  })
}

test "two consoles that mark latecomers at once seat them both" {
  with_server(() => {
    begin_day("beto")
    sign_in("dani")
    _ = simulate(only: [], () => tasks.map(["beto", "dani"], name => send(name, "HERE {name}")))
    lines = send("student", "BOARD").lines().map(line => Text(line))
    expect lines.size == 3 and lines[0] == "  desk 1: Ana (lead) + Caro"
    expect lines[1] is "  desk 2: Beto (lead) + Dani" | "  desk 2: Dani (lead) + Beto"
  })
}

test "two consoles that close the day at once record it once" {
  with_server(() => {
    begin_day("first")
    sign_in("second")
    move_clock(1h)
    replies = simulate(only: [], () => tasks.map(["first", "second"], name => send(name, "CLOSE")))
    expect replies.count(reply => reply.starts_with("ERR no-day")) == 1
    expect send("first", "HISTORY ana").ends_with("OK Ana led on 1 of 1 day")
  })
}

test "whatever fails, a day is recorded exactly once, and a confirmed close is kept" {
  with_server(() => {
    begin_day("before")
    move_clock(1h)
    first_try = simulate(() => send("before", "CLOSE"))

    sign_in("after")
    second_try = send("after", "CLOSE")
    if first_try.contains("OK closed") { expect second_try == "ERR no-day: OPEN the day first" }
    expect send("after", "HISTORY ana").ends_with("OK Ana led on 1 of 1 day")
    expect send("after", "HISTORY caro").ends_with("OK Caro led on 0 of 1 day")
  })
}

test "whatever fails, a request to stay apart that was confirmed is kept" {
  with_server(() => {
    begin_day("before")
    reply = simulate(() => send("before", "APART ana caro"))

    // A request whose connection was cut may still be on its way to the disk.
    if reply.is_empty() { wait(5s) }
    sign_in("after")
    is_stored = send("after", "REQUESTS").contains("Ana and Caro")
    if reply.contains("OK they'll stay apart") { expect is_stored }
    if reply.starts_with("ERR not-saved") { expect not is_stored }
    expect send("student", "BOARD").contains("Ana (lead) + Caro") == not is_stored
  })
}

// Ana led Beto and Caro.
fn close_a_day(connection: Str) {
  begin_day(connection)
  for request in ["HERE beto", "WORKED ana beto caro", "CLOSE"] {
    expect send(connection, request).contains("OK ")
  }
}

test "an amended day survives a power failure" {
  with_server(() => {
    close_a_day("before")
    for request in ["AMEND 1 STRIKE ana beto", "AMEND 1 WORKED caro ana"] {
      expect send("before", request).ends_with("OK amended day 1")
    }

    power_loss()
    start([])
    sign_in("after")
    expect send("after", "DAY 1") == """
        Ana: present, with Caro
        Beto: late, with Caro
        Caro: present, with Ana, Beto (took the lead)
        Dani: absent
      OK day 1, 2027-03-01
      """
  })
}

test "an amendment that's refused partway through changes nothing" {
  with_server(() => {
    close_a_day("console")
    before = send("console", "DAY 1")
    expect send("console", "AMEND 1 WORKED beto ana dani").starts_with("ERR absent")
    expect send("console", "DAY 1") == before
  })
}

test "two consoles that amend a day at once leave no absent student with a partner" {
  amendments = ["MARK ana absent", "WORKED caro ana"]
  with_server(() => {
    close_a_day("console")
    for each in amendments { sign_in(each) }
    _ = simulate(only: [], () => tasks.map(amendments, each => send(each, "AMEND 1 {each}")))
    expect send("console", "DAY 1")
      .starts_with("  Ana: absent\n  Beto: late, with Caro\n  Caro: present, with Beto\n")
  })
}

test "whatever fails, an amendment is saved whole or not at all, and a confirmed one is kept" {
  with_server(() => {
    close_a_day("before")
    original = send("before", "DAY 1")
    reply = simulate(() => send("before", "AMEND 1 MARK ana excused"))

    if reply.is_empty() { wait(5s) }
    sign_in("after")
    day = send("after", "DAY 1")
    is_saved =
      day.starts_with("  Ana: excused\n  Beto: late, with Caro\n  Caro: present, with Beto\n")
    expect is_saved or day == original
    if reply.contains("OK amended") { expect is_saved }
    if reply.starts_with("ERR not-saved") { expect not is_saved }
  })
}

test "a new spelling survives a power failure" {
  with_server(() => {
    sign_in("before")
    for name in ["Beto", "Pena"] { _ = send("before", "ENROLL {name} 3 yes") }
    expect send("before", "RENAME pena Peña") == "OK renamed Pena to Peña"
    power_loss()
    start([])
    sign_in("after")
    expect send("after", "ROSTER")
      == "  Beto: skill 3, brings a laptop\n  Peña: skill 3, brings a laptop\nOK 2 students"
  })
}

test "of two consoles that give out the same name at once, one is refused" {
  requests = ["RENAME ana Zoe", each("RENAME beto zoe", "ENROLL ZOE 3 yes")]
  with_server(() => {
    close_a_day("console")
    for request in requests { sign_in(request) }
    replies = simulate(only: [], () => tasks.map(requests, request => send(request, request)))
    expect replies.count(reply => reply.starts_with("OK ")) == 1
    expect send("console", "ROSTER").lower_ascii().count("zoe") == 1
    expect send("console", "DAYS").contains("2 present, 1 late, 0 excused, 1 absent")
  })
}

test "whatever fails, a new name is saved everywhere or nowhere, and a confirmed one is kept" {
  with_server(() => {
    close_a_day("before")
    for request in ["OPEN", "HERE ana caro", "PROPOSE", "ANNOUNCE"] { _ = send("before", request) }
    reply = simulate(() => send("before", "RENAME ana Zoe"))

    if reply.is_empty() { wait(5s) }
    sign_in("after")
    is_saved = send("after", "ROSTER").contains("Zoe")
    for query in ["ROSTER", "REQUESTS", "BOARD", "REVIEW", "DAY 1", "HISTORY caro"] {
      shown = send("after", query)
      expect (shown.contains("Zoe"), shown.contains("Ana")) == (is_saved, not is_saved)
    }

    if reply.contains("OK renamed") { expect is_saved }
    if reply.starts_with("ERR not-saved") { expect not is_saved }
  })
}

// Sends a request to the server and to its twin, at the same moment.
fn compare(connection: Str, request: Str, edit twin: Term) {
  twin.wait(Clock.now() - twin.class.now)
  expected = twin.send(request)
  expect send(connection, request) == expected
}

// The other tests' console discards a refused request's edits itself, and saves nothing. This shows
// that the real server acts like it.
test "through random requests and power failures, the server replies as the model's console does" {
  seed = each(0..4)
  with_server(() => {
    var rng = random.new(seed), twin = Term {}, connection = "first"
    sign_in(connection)
    for request in term.enrollments(edit rng) + ["OPEN", "HERE A B C G H", "PROPOSE", "ANNOUNCE"] {
      compare(connection, request, edit twin)
    }

    for step in 0..120 {
      compare(connection, term.random_request(twin.model, edit rng), edit twin)
      move_clock(1m * rng.below(5))
      if rng.below(8) > 0 { continue }

      power_loss()
      start([])
      connection = "after step {step}"
      sign_in(connection)
      for query in ["ROSTER", "REQUESTS", "PLAN", "REVIEW", "HISTORY A", "DAYS", "REGISTER"] {
        twin.wait(Clock.now() - twin.class.now)
        expect send(connection, query) == twin.class.ask(query)
      }
    }
  })
}
