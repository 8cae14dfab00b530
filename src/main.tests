// Scenes of sending and listing runs, and of connections. Each runs the real main on a simulated
// network, disk and clock. The other scenes are in scenes/, with a file for each subject.
import tasks
import server/scenarios { checkpoint, send_sigterm, write_bytes }
import ./scenes/steps {
  checksum_of, fetch_reply, list_run, reconnect, reel_lines, restart, send, with_server,
}

with scenarios

test "the reel lists each stretch's runs and positions" {
  with_server(() => {
    expect send("ann", "REEL r\n") == "ERR missing"
    _ = list_run("ann", "one", "12_34")
    _ = list_run("ann", "two", "f")
    _ = list_run("bob", "three", "543_2")
    expect send("ann", "REEL r\n") == """
      OK 12
      STRETCH 1 6
      RUN one 1 5
      RUN three 6 2
      MISSING 1 1
      MISSING 2 2
      BLANK 3
      MISSING 4 3
      MISSING 5 4
      MISSING 6 5
      STRETCH 2 1
      RUN two 1 1
      MISSING 1 f
      """
  })
}

test "the gaps say where to scan, and a scan there joins the stretches" {
  with_server(() => {
    expect send("ann", "GAPS r\n") == "ERR missing"
    for run in ["_12345", "9876_54", "f"] { _ = list_run("ann", run, run) }
    expect send("bob", "GAPS r\n") == """
      OK 8
      SCAN 1 BEFORE 4 1
      SCAN 1 AFTER 4 6
      NEAR 1 AFTER 2 AFTER 2
      SCAN 2 BEFORE 3 1
      SCAN 2 AFTER 4 7
      NEAR 2 AFTER 1 AFTER 2
      LOOSE 3 BEFORE
      LOOSE 3 AFTER
      """

    _ = list_run("bob", "bridge", "345_6")
    expect reel_lines("STRETCH") == ["1 11", "2 1"]
  })
}

test "any volunteer can list a run's frames" {
  with_server(() => {
    expect send("bob", "FRAMES r one\n") == "ERR missing"
    _ = send("ann", "RUN r one 3\n0A1 7\nblank\n0 65535\n")
    expect send("bob", "FRAMES r one\n") == "OK 3\n1 a1 7\n2 blank\n3 0 65535"
    expect send("bob", "FRAMES r two\n") == "ERR missing"
  })
}

test "runs that arrive at once are all joined" {
  with_server(() => {
    _ = list_run("ann", "middle", "456789")
    simulate(only: [], () => {
      _ = tasks.all(() => list_run("ann", "head", "123456"), () => list_run("bob", "tail", "789ab"))
    })

    expect reel_lines("STRETCH") == ["1 11"]
    expect reel_lines("RUN").sorted() == ["head 1 6", "middle 4 9", "tail 7 11"]
  })
}

// Runs of one frame each, for a client to send without waiting for the replies.
fn single_frame_runs(prefix: Str, count: Size) -> Text {
  List.filled_by(count, i => "RUN r {prefix}{i} 1\nblank\n").join("")
}

// None of those runs joins another, so the reel lists them in the order that they were saved.
fn saved_order() -> List<Text> { reel_lines("RUN").map(line => copy line.cut(' ').0) }

test "a run isn't kept waiting by another volunteer's stream of runs" {
  with_server(() => {
    simulate(only: [], () => {
      _ = tasks.all(
        () => send("ann", single_frame_runs("ann", 8)),
        () => send("bob", single_frame_runs("bob", 1)),
      )
    })

    expect saved_order().first_items(3).has("bob0")
  })
}

test "a run can be sent again, but not changed, even after a power failure" {
  with_server(() => {
    expect list_run("ann", "one", "12_3") == "OK 3\n1\n2\n4"
    restart()
    expect list_run("ann", "one", "12_4") == "ERR exists"
    expect list_run("bob", "one", "12_3") == "ERR exists"
    expect list_run("ann", "one", "12_3") == "OK 3\n1\n2\n4"
  })
}

test "whatever fails, a run is joined or absent, and a confirmed one is kept" {
  with_server(() => {
    _ = list_run("ann", "one", "1234")
    reply = simulate(() => list_run("bob", "two", "2345"))

    restart()
    runs = reel_lines("RUN")
    expect runs == ["one 1 4", "two 2 5"] or (runs == ["one 1 4"] and not reply.starts_with("OK"))
  })
}

test "a run that's cut off isn't kept" {
  with_server(() => {
    expect send("ann", "RUN r one 3\n1 50\n2 50\n") == ""
    reconnect("ann")
    expect list_run("ann", "one", "456") == "OK 3\n1\n2\n3"
  })
}

// ## Connections

test "requests can come in one write, with lines that end in CR LF" {
  with_server(() => {
    run = "RUN r x 1\r\n1 50\r\n"
    image = "IMAGE r x 1 1 2 {checksum_of("x1")}\r\nx1"
    amendment = "AMEND r x 1 0 1\r\n2 50\r\n"
    expect send("ann", run + image + amendment) == "OK 1\n1\nOK saved\nOK 1\n2"
    expect send("ann", "FETCH r x 1\n") == fetch_reply("x1")
  })
}

test "a malformed request closes the connection, and what follows it isn't run" {
  with_server(() => {
    malformed = each("DANCE", "RUN r two 1\nnonsense", "x".repeat(600))
    reply = write_bytes("bob", "{malformed}\nRUN r one 1\n1 50\n", 1s)
    expect reply.bytes() == "ERR bad\n"
    expect reply.is_closed()
    expect list_run("ann", "one", "456") == "OK 3\n1\n2\n3"
  })
}

test "nothing is run for a client without a token" {
  with_server(() => {
    hello = each("", "HELLO\n", "HELLO token-of-volunteer-eve\n")
    reply = write_bytes("stranger", "{hello}RUN r one 1\n1 50\n", 1s)
    expect reply.bytes() == "ERR token\n"
    expect reply.is_closed()
    expect list_run("ann", "one", "456") == "OK 3\n1\n2\n3"
  })
}

test "a shutdown doesn't wait for an idle client" {
  with_server(() => {
    expect list_run("ann", "one", "123") == "OK 3\n1\n2\n3"
    since = checkpoint()
    send_sigterm()
    expect since.exit_codes() == [0]
    expect checkpoint().at - since.at < 1000
  })
}
