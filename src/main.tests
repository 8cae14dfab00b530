// Scenes of sending and listing runs, and of connections. Each runs the real main on a simulated
// network, disk and clock. The other scenes are in scenes/, with a file for each subject.
import tasks
import server/scenarios { checkpoint, send_sigterm, set_disk_fault, write_bytes }
import ./scenes/steps {
  add_first_run, fetch_reply, gaps, image_line, list_run, list_runs, path_of, reconnect, reel_lines,
  restart, send, send_image, stretch_films, with_server,
}

with scenarios

test "the reel lists each stretch's runs and positions" {
  with_server(() => {
    expect send("ann", "REEL r\n") == "ERR missing"
    _ = list_run("ann", "one", "12_34")
    _ = list_run("ann", "two", "f")
    _ = list_run("bob", "three", "543_2")
    expect send("ann", "REEL r\n") == """
      OK 12
      STRETCH 1 6
      RUN one 1 5
      RUN three 6 2
      MISSING 1 1
      MISSING 2 2
      BLANK 3
      MISSING 4 3
      MISSING 5 4
      MISSING 6 5
      STRETCH 2 1
      RUN two 1 1
      MISSING 1 f
      """
  })
}

test "the gaps say where to scan, and a scan there joins the stretches" {
  with_server(() => {
    expect send("ann", "GAPS r\n") == "ERR missing"
    for run in ["_12345", "9876_54", "f"] { _ = list_run("ann", run, run) }
    expect send("bob", "GAPS r\n") == """
      OK 8
      SCAN 1 BEFORE 4 1
      SCAN 1 AFTER 4 6
      NEAR 1 AFTER 2 AFTER 2
      SCAN 2 BEFORE 3 1
      SCAN 2 AFTER 4 7
      NEAR 2 AFTER 1 AFTER 2
      LOOSE 3 BEFORE
      LOOSE 3 AFTER
      """

    _ = list_run("bob", "bridge", "345_6")
    expect reel_lines("STRETCH") == ["1 11", "2 1"]
  })
}

test "any volunteer can list a run's frames" {
  with_server(() => {
    expect send("bob", "FRAMES r one\n") == "ERR missing"
    _ = send("ann", "RUN r one 3\n0A1 7\nblank\n0 65535\n")
    expect send("bob", "FRAMES r one\n") == "OK 3\n1 a1 7\n2 blank\n3 0 65535"
    expect send("bob", "FRAMES r two\n") == "ERR missing"
  })
}

test "runs that arrive at once are all joined" {
  with_server(() => {
    _ = list_run("ann", "middle", "456789")
    simulate(only: [], () => {
      _ = tasks.all(() => list_run("ann", "head", "123456"), () => list_run("bob", "tail", "789ab"))
    })

    expect reel_lines("STRETCH") == ["1 11"]
    expect reel_lines("RUN").sorted() == ["head 1 6", "middle 4 9", "tail 7 11"]
  })
}

// Runs of one frame each, for a client to send without waiting for the replies.
fn single_frame_runs(prefix: Str, count: Size) -> Text {
  List.filled_by(count, i => "RUN r {prefix}{i} 1\nblank\n").join("")
}

// None of those runs joins another, so the reel lists them in the order that they were saved.
fn saved_order() -> List<Text> { reel_lines("RUN").map(line => copy line.cut(' ').0) }

test "a run isn't kept waiting by another volunteer's stream of runs" {
  with_server(() => {
    simulate(only: [], () => {
      _ = tasks.all(
        () => send("ann", single_frame_runs("ann", 8)),
        () => send("bob", single_frame_runs("bob", 1)),
      )
    })

    expect saved_order().first_items(3).has("bob0")
  })
}

test "a run can be sent again, but not changed, even after a power failure" {
  with_server(() => {
    expect list_run("ann", "one", "12_3") == "OK 3\n1\n2\n4"
    restart()
    expect list_run("ann", "one", "12_4") == "ERR exists"
    expect list_run("bob", "one", "12_3") == "ERR exists"
    expect list_run("ann", "one", "12_3") == "OK 3\n1\n2\n4"
  })
}

test "a run that's cut off isn't kept" {
  with_server(() => {
    expect send("ann", "RUN r one 3\n1 50\n2 50\n") == ""
    reconnect("ann")
    expect list_run("ann", "one", "456") == "OK 3\n1\n2\n3"
  })
}

test "a malformed request closes the connection, and what follows it isn't run" {
  with_server(() => {
    malformed = each("DANCE", "RUN r two 1\nnonsense", "x".repeat(600))
    reply = write_bytes("bob", "{malformed}\nRUN r one 1\n1 50\n", 1s)
    expect reply.bytes() == "ERR bad\n"
    expect reply.is_closed()
    expect list_run("ann", "one", "456") == "OK 3\n1\n2\n3"
  })
}

test "nothing is run for a client without a token" {
  with_server(() => {
    hello = each("", "HELLO\n", "HELLO token-of-volunteer-eve\n")
    reply = write_bytes("stranger", "{hello}RUN r one 1\n1 50\n", 1s)
    expect reply.bytes() == "ERR token\n"
    expect reply.is_closed()
    expect list_run("ann", "one", "456") == "OK 3\n1\n2\n3"
  })
}

test "a shutdown doesn't wait for an idle client" {
  with_server(() => {
    expect list_run("ann", "one", "123") == "OK 3\n1\n2\n3"
    since = checkpoint()
    send_sigterm()
    expect since.exit_codes() == [0]
    expect checkpoint().at - since.at < 1000
  })
}

// ## Images

test "only new or sharper frames are requested" {
  with_server(() => {
    add_first_run()
    expect send("ann", "WANT r one\n") == "OK 0"
    expect send("bob", "RUN r two 6\nblank\nd 1\nc 49\nblank\nb 50\na 51\n") == "OK 2\n2\n6"
    expect send_image("bob", "two 5 b", "no sharper") == "OK unneeded"
    expect send_image("bob", "two 6 a", "sharper") == "OK saved"
    expect send_image("bob", "two 6 a", "sharper") == "OK unneeded"
    expect reel_lines("IMAGE") == ["1 a two 6 51", "2 b one 2 50", "4 c one 4 50"]
    expect reel_lines("MISSING") == ["5 d"]
  })
}

test "a sharper frame that's only listed doesn't stop a duller one from being requested" {
  with_server(() => {
    _ = list_run("ann", "one", "abc", 90)
    expect list_run("bob", "two", "abc", 10) == "OK 3\n1\n2\n3"
  })
}

test "an image that's damaged or cut short isn't used, and is still wanted" {
  with_server(() => {
    add_first_run()
    _ = list_run("bob", "two", "ab_c", 90)
    expect send("bob", image_line("two 1 a", "sharper") + "sharpex") == "ERR checksum"
    expect send("bob", image_line("two 1 a", "sharper") + "sharpe") == ""
    reconnect("bob")
    expect reel_lines("IMAGE")[0] == "1 a one 1 50"
    expect send("bob", "WANT r two\n") == "OK 3\n1\n2\n4"
  })
}

test "an image for the wrong frame is refused, and the connection carries on" {
  with_server(() => {
    _ = list_run("ann", "one", "ab_c")
    expect send_image("bob", "one 1 a", "x") == "ERR not_yours"
    expect send_image("ann", "one 2 a", "x") == "ERR signature"
    expect send_image("ann", "one 3 0", "x") == "ERR signature"
    expect send_image("ann", "one 5 a", "x") == "ERR missing"
    expect send_image("ann", "two 1 a", "x") == "ERR missing"
    expect send("ann", "WANT r two\n") == "ERR missing"
    expect reel_lines("IMAGE") == []
  })
}

test "when a join is undone, each run gets its own images back" {
  with_server(() => {
    add_first_run()
    _ = list_run("bob", "two", "ab_cd", 90)
    expect send_image("bob", "two 1 a", "sharper") == "OK saved"
    _ = list_run("bob", "three", "ab_ce", 1)
    expect reel_lines("IMAGE") == ["1 a one 1 50", "2 b one 2 50", "4 c one 4 50", "1 a two 1 90"]
    expect send("bob", "WANT r two\n") == "OK 3\n2\n4\n5"
  })
}

test "when two images of one position arrive at once, the sharper is used" {
  with_server(() => {
    _ = list_run("ann", "one", "abc", 10)
    _ = list_run("bob", "two", "cba", 90)
    simulate(only: [], () => {
      _ = tasks.all(
        () => send_image("ann", "one 1 a", "dull"),
        () => send_image("bob", "two 3 a", "sharp"),
      )
    })

    expect reel_lines("IMAGE") == ["1 a two 3 90"]
  })
}

test "an image that can't be saved is still wanted" {
  with_server(() => {
    _ = list_run("ann", "one", "a")
    set_disk_fault(each(:full, :error))
    expect send_image("ann", "one 1 a", "x") == "ERR down"
    expect send("bob", "WANT r one\n") == "OK 1\n1"
  })
}

// ## Loops

test "the gaps warn of a reel whose end is joined to its start, even after a power failure" {
  with_server(() => {
    list_runs(["123abcd", "6789123", "bcd5678"])
    if each(false, true) { restart() }
    expect gaps() == """
      OK 9
      SCAN 1 BEFORE 4 1
      NEAR 1 BEFORE 2 AFTER 3
      SCAN 1 AFTER 8 11
      NEAR 1 AFTER 2 BEFORE 3
      SCAN 2 BEFORE 4 1
      NEAR 2 BEFORE 1 AFTER 3
      SCAN 2 AFTER 4 7
      NEAR 2 AFTER 1 BEFORE 3
      LOOP 1 2
      """
    expect stretch_films() == ["6789123abcd", "bcd5678"]
  })
}

test "the warning goes once a run reveals the repeat" {
  with_server(() => {
    list_runs(["123abcd", "6789123", "bcd5678"])
    expect gaps().ends_with("\nLOOP 1 2")
    expect list_run("ann", "w", "_123ab").starts_with("OK")
    expect stretch_films() == ["_123abcd56789123"]
    expect gaps() == "OK 2\nSCAN 1 BEFORE 4 1\nSCAN 1 AFTER 13 16"
  })
}

test "a run that was wound backward closes a loop, until it's withdrawn" {
  with_server(() => {
    list_runs(["123abcd", "6789123", "8765dcb"])
    expect gaps().lines()[0] == "OK 9"
    expect gaps().lines()[9..] == ["LOOP 1 2"]
    expect send("ann", "WITHDRAW r z\n") == "OK"
    expect stretch_films() == ["6789123abcd"]
    expect gaps() == "OK 2\nSCAN 1 BEFORE 3 1\nSCAN 1 AFTER 9 11"
  })
}

test "each pair that forms a loop has its own line" {
  with_server(() => {
    list_runs(["123abcd", "bcd56789123", "bcd4e0f123"])
    expect stretch_films().size == 3
    expect gaps().lines()[0] == "OK 12"
    expect gaps().lines()[11..] == ["LOOP 1 2", "LOOP 1 3"]
  })
}

test "a repeat with only two signatures makes no loop" {
  with_server(() => {
    list_runs(["1_2abcd", "67891_2", "bcd5678"])
    expect stretch_films() == ["1_2abcd567891_2"]
    expect not gaps().contains("LOOP")
  })
}

test "two fits make no loop if they're at the same end, or one is turned round" {
  with_server(() => {
    list_runs(each(["0123a123", "123a123f"], ["123abcd321", "321ef"]))
    expect stretch_films().size == 2
    expect not gaps().contains("LOOP")
  })
}

test "the warning changes no position, and no request for an image" {
  with_server(() => {
    list_runs(["123abcd", "6789123", "bcd5678"])
    for frame in ["1 1", "5 b"] { expect send_image("ann", "x {frame}", frame) == "OK saved" }

    reel = send("bob", "REEL r\n")
    expect gaps().ends_with("\nLOOP 1 2")
    expect send("bob", "REEL r\n") == reel
    expect send("bob", "WANT r y\n") == "OK 6\n1\n2\n3\n4\n6\n7"
    expect send("bob", "WANT r z\n") == "OK 7\n1\n2\n3\n4\n5\n6\n7"
  })
}

// ## Fetching

test "any volunteer can fetch an image, exactly as it was sent" {
  with_server(() => {
    _ = list_run("ann", "one", "ab")
    image = "line\r\nREEL r\n\0end"
    expect send_image("ann", "one 1 a", image) == "OK saved"
    expect send("bob", "FETCH r one 1\n") == fetch_reply(image)
    expect send("bob", "FETCH r one 2\n") == "ERR missing"
  })
}

test "an image whose file has been damaged isn't sent" {
  with_server(() => {
    _ = list_run("ann", "one", "a")
    expect send_image("ann", "one 1 a", "image") == "OK saved"
    path = path_of("image")
    if each(true, false) {
      scenarios.remove_file(path)
    } else {
      scenarios.write_file(path, each("imagf", "imag", "images"))
    }

    expect send("bob", "FETCH r one 1\n") == "ERR damaged"
  })
}

// These two run many times, each with a different crash, power loss or disk fault in `simulate`.
test "whatever fails, an image is whole or still wanted, and a confirmed one is kept" {
  with_server(() => {
    _ = list_run("ann", "one", "a")
    reply = simulate(() => send_image("ann", "one 1 a", "image"))

    restart()
    after = (send("bob", "FETCH r one 1\n"), send("bob", "WANT r one\n"))
    was_saved = after == (fetch_reply("image"), "OK 0")
    was_dropped = after == ("ERR missing", "OK 1\n1")
    expect was_saved or (was_dropped and reply != "OK saved")
  })
}

test "whatever fails, a run is joined or absent, and a confirmed one is kept" {
  with_server(() => {
    _ = list_run("ann", "one", "1234")
    reply = simulate(() => list_run("bob", "two", "2345"))

    restart()
    runs = reel_lines("RUN")
    expect runs == ["one 1 4", "two 2 5"] or (runs == ["one 1 4"] and not reply.starts_with("OK"))
  })
}
