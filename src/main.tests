// These tests run the real main on a simulated network, disk and clock.
import tasks
import server/scenarios { checkpoint, close, power_loss, send_sigterm, start, write_bytes }

with scenarios

const tokens = "TOKENS=ann:token-of-volunteer-ann,bob:token-of-volunteer-bob"

// Runs `scenario` with two volunteers signed in, each on a connection that has their name.
fn with_server(scenario: fn()) {
  scenarios.run(main, settings: ["--listen", "127.0.0.1:8090", tokens], () => {
    for volunteer in ["ann", "bob"] { sign_in(volunteer) }
    scenario()
  })
}

fn reconnect(volunteer: Str) {
  close(volunteer)
  sign_in(volunteer)
}

fn sign_in(volunteer: Str) {
  expect send(volunteer, "HELLO token-of-volunteer-{volunteer}\n") == "OK {volunteer}"
}

// Sends text on the named connection, which stays open. Returns the reply, which is empty if there
// wasn't one.
fn send(connection: Str, text: Str) -> Text {
  write_bytes(connection, text, 10s).bytes().utf8_lossy().trim_end()
}

// Lists a run of the reel "r". Each character of `film` is a frame's signature, or _ for a blank.
fn list_run(connection: Str, run: Str, film: Str, sharpness: Int = 50) -> Text {
  lines = film.char_list().map(c => if c == '_' { "blank\n" } else { "{c} {sharpness}\n" })
  send(connection, "RUN r {run} {film.size}\n{lines.join("")}")
}

// The lines of the reel "r" that begin with `word`, without that word.
fn reel_lines(word: Str) -> List<Text> {
  send("bob", "REEL r\n").lines().filter_map(line => copy try line.strip_prefix("{word} "))
}

test "the reel lists each stretch's runs and positions" {
  with_server(() => {
    expect send("ann", "REEL r\n") == "ERR missing"
    _ = list_run("ann", "one", "12_34")
    _ = list_run("ann", "two", "f")
    _ = list_run("bob", "three", "543_2")
    expect send("ann", "REEL r\n") == """
      OK 12
      STRETCH 1 6
      RUN one 1 5
      RUN three 6 2
      MISSING 1 1
      MISSING 2 2
      BLANK 3
      MISSING 4 3
      MISSING 5 4
      MISSING 6 5
      STRETCH 2 1
      RUN two 1 1
      MISSING 1 f
      """
  })
}

test "runs that arrive at once are all joined" {
  with_server(() => {
    _ = list_run("ann", "middle", "456789")
    simulate(only: [], () => {
      _ = tasks.all(() => list_run("ann", "head", "123456"), () => list_run("bob", "tail", "789ab"))
    })

    expect reel_lines("STRETCH") == ["1 11"]
    expect reel_lines("RUN").sorted() == ["head 1 6", "middle 4 9", "tail 7 11"]
  })
}

test "a run can be sent again, but not changed, even after a power failure" {
  with_server(() => {
    expect list_run("ann", "one", "12_3") == "OK"
    power_loss()
    start([])
    for volunteer in ["ann", "bob"] { reconnect(volunteer) }
    expect list_run("ann", "one", "12_4") == "ERR exists"
    expect list_run("bob", "one", "12_3") == "ERR exists"
    expect list_run("ann", "one", "12_3") == "OK"
  })
}

test "a run that's cut off isn't kept" {
  with_server(() => {
    expect send("ann", "RUN r one 3\n1 50\n2 50\n") == ""
    reconnect("ann")
    expect list_run("ann", "one", "456") == "OK"
  })
}

test "a malformed request closes the connection, and what follows it isn't run" {
  with_server(() => {
    malformed = each("DANCE", "RUN r two 1\nnonsense", "x".repeat(600))
    reply = write_bytes("bob", "{malformed}\nRUN r one 1\n1 50\n", 1s)
    expect reply.bytes() == "ERR bad\n"
    expect reply.is_closed()
    expect list_run("ann", "one", "456") == "OK"
  })
}

test "nothing is run for a client without a token" {
  with_server(() => {
    hello = each("", "HELLO\n", "HELLO token-of-volunteer-eve\n")
    reply = write_bytes("stranger", "{hello}RUN r one 1\n1 50\n", 1s)
    expect reply.bytes() == "ERR token\n"
    expect reply.is_closed()
    expect list_run("ann", "one", "456") == "OK"
  })
}

test "a shutdown doesn't wait for an idle client" {
  with_server(() => {
    expect list_run("ann", "one", "123") == "OK"
    since = checkpoint()
    send_sigterm()
    expect since.exit_codes() == [0]
    expect checkpoint().at - since.at < 1000
  })
}
