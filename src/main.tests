// Scenes of sending and listing runs, and of connections. Each runs the real main on a simulated
// network, disk and clock. The other scenes are in scenes/, with a file for each subject.
import random
import tasks
import server/scenarios { checkpoint, send_sigterm, set_disk_fault, write_bytes }
import ./scenes/steps {
  add_first_run, amend, begin, connect, fetch_reply, files, frame_lines, gaps, image_line, list_run,
  list_runs, listing, path_of, reconnect, reel_lines, restart, send, send_all_images, send_image,
  slips, stretch_films, with_server,
}

with scenarios

test "the reel lists each stretch's runs and positions" {
  with_server(() => {
    expect send("ann", "REEL r\n") == "ERR missing"
    _ = list_run("ann", "one", "12_34")
    _ = list_run("ann", "two", "f")
    _ = list_run("bob", "three", "543_2")
    expect send("ann", "REEL r\n") == """
      OK 12
      STRETCH 1 6
      RUN one 1 5
      RUN three 6 2
      MISSING 1 1
      MISSING 2 2
      BLANK 3
      MISSING 4 3
      MISSING 5 4
      MISSING 6 5
      STRETCH 2 1
      RUN two 1 1
      MISSING 1 f
      """
  })
}

test "the gaps say where to scan, and a scan there joins the stretches" {
  with_server(() => {
    expect send("ann", "GAPS r\n") == "ERR missing"
    for run in ["_12345", "9876_54", "f"] { _ = list_run("ann", run, run) }
    expect send("bob", "GAPS r\n") == """
      OK 8
      SCAN 1 BEFORE 4 1
      SCAN 1 AFTER 4 6
      NEAR 1 AFTER 2 AFTER 2
      SCAN 2 BEFORE 3 1
      SCAN 2 AFTER 4 7
      NEAR 2 AFTER 1 AFTER 2
      LOOSE 3 BEFORE
      LOOSE 3 AFTER
      """

    _ = list_run("bob", "bridge", "345_6")
    expect reel_lines("STRETCH") == ["1 11", "2 1"]
  })
}

test "any volunteer can list a run's frames" {
  with_server(() => {
    expect send("bob", "FRAMES r one\n") == "ERR missing"
    _ = send("ann", "RUN r one 3\n0A1 7\nblank\n0 65535\n")
    expect send("bob", "FRAMES r one\n") == "OK 3\n1 a1 7\n2 blank\n3 0 65535"
    expect send("bob", "FRAMES r two\n") == "ERR missing"
  })
}

test "runs that arrive at once are all joined" {
  with_server(() => {
    _ = list_run("ann", "middle", "456789")
    simulate(only: [], () => {
      _ = tasks.all(() => list_run("ann", "head", "123456"), () => list_run("bob", "tail", "789ab"))
    })

    expect reel_lines("STRETCH") == ["1 11"]
    expect reel_lines("RUN").sorted() == ["head 1 6", "middle 4 9", "tail 7 11"]
  })
}

// Runs of one frame each, for a client to send without waiting for the replies.
fn single_frame_runs(prefix: Str, count: Size) -> Text {
  List.filled_by(count, i => "RUN r {prefix}{i} 1\nblank\n").join("")
}

// None of those runs joins another, so the reel lists them in the order that they were saved.
fn saved_order() -> List<Text> { reel_lines("RUN").map(line => copy line.cut(' ').0) }

test "a run isn't kept waiting by another volunteer's stream of runs" {
  with_server(() => {
    simulate(only: [], () => {
      _ = tasks.all(
        () => send("ann", single_frame_runs("ann", 8)),
        () => send("bob", single_frame_runs("bob", 1)),
      )
    })

    expect saved_order().first_items(3).has("bob0")
  })
}

test "a run can be sent again, but not changed, even after a power failure" {
  with_server(() => {
    expect list_run("ann", "one", "12_3") == "OK 3\n1\n2\n4"
    restart()
    expect list_run("ann", "one", "12_4") == "ERR exists"
    expect list_run("bob", "one", "12_3") == "ERR exists"
    expect list_run("ann", "one", "12_3") == "OK 3\n1\n2\n4"
  })
}

test "a run that's cut off isn't kept" {
  with_server(() => {
    expect send("ann", "RUN r one 3\n1 50\n2 50\n") == ""
    reconnect("ann")
    expect list_run("ann", "one", "456") == "OK 3\n1\n2\n3"
  })
}

test "a malformed request closes the connection, and what follows it isn't run" {
  with_server(() => {
    malformed = each("DANCE", "RUN r two 1\nnonsense", "x".repeat(600))
    reply = write_bytes("bob", "{malformed}\nRUN r one 1\n1 50\n", 1s)
    expect reply.bytes() == "ERR bad\n"
    expect reply.is_closed()
    expect list_run("ann", "one", "456") == "OK 3\n1\n2\n3"
  })
}

test "nothing is run for a client without a token" {
  with_server(() => {
    hello = each("", "HELLO\n", "HELLO token-of-volunteer-eve\n")
    reply = write_bytes("stranger", "{hello}RUN r one 1\n1 50\n", 1s)
    expect reply.bytes() == "ERR token\n"
    expect reply.is_closed()
    expect list_run("ann", "one", "456") == "OK 3\n1\n2\n3"
  })
}

test "a shutdown doesn't wait for an idle client" {
  with_server(() => {
    expect list_run("ann", "one", "123") == "OK 3\n1\n2\n3"
    since = checkpoint()
    send_sigterm()
    expect since.exit_codes() == [0]
    expect checkpoint().at - since.at < 1000
  })
}

// ## Images

test "only new or sharper frames are requested" {
  with_server(() => {
    add_first_run()
    expect send("ann", "WANT r one\n") == "OK 0"
    expect send("bob", "RUN r two 6\nblank\nd 1\nc 49\nblank\nb 50\na 51\n") == "OK 2\n2\n6"
    expect send_image("bob", "two 5 b", "no sharper") == "OK unneeded"
    expect send_image("bob", "two 6 a", "sharper") == "OK saved"
    expect send_image("bob", "two 6 a", "sharper") == "OK unneeded"
    expect reel_lines("IMAGE") == ["1 a two 6 51", "2 b one 2 50", "4 c one 4 50"]
    expect reel_lines("MISSING") == ["5 d"]
  })
}

test "a sharper frame that's only listed doesn't stop a duller one from being requested" {
  with_server(() => {
    _ = list_run("ann", "one", "abc", 90)
    expect list_run("bob", "two", "abc", 10) == "OK 3\n1\n2\n3"
  })
}

test "an image that's damaged or cut short isn't used, and is still wanted" {
  with_server(() => {
    add_first_run()
    _ = list_run("bob", "two", "ab_c", 90)
    expect send("bob", image_line("two 1 a", "sharper") + "sharpex") == "ERR checksum"
    expect send("bob", image_line("two 1 a", "sharper") + "sharpe") == ""
    reconnect("bob")
    expect reel_lines("IMAGE")[0] == "1 a one 1 50"
    expect send("bob", "WANT r two\n") == "OK 3\n1\n2\n4"
  })
}

test "an image for the wrong frame is refused, and the connection carries on" {
  with_server(() => {
    _ = list_run("ann", "one", "ab_c")
    expect send_image("bob", "one 1 a", "x") == "ERR not_yours"
    expect send_image("ann", "one 2 a", "x") == "ERR signature"
    expect send_image("ann", "one 3 0", "x") == "ERR signature"
    expect send_image("ann", "one 5 a", "x") == "ERR missing"
    expect send_image("ann", "two 1 a", "x") == "ERR missing"
    expect send("ann", "WANT r two\n") == "ERR missing"
    expect reel_lines("IMAGE") == []
  })
}

test "when a join is undone, each run gets its own images back" {
  with_server(() => {
    add_first_run()
    _ = list_run("bob", "two", "ab_cd", 90)
    expect send_image("bob", "two 1 a", "sharper") == "OK saved"
    _ = list_run("bob", "three", "ab_ce", 1)
    expect reel_lines("IMAGE") == ["1 a one 1 50", "2 b one 2 50", "4 c one 4 50", "1 a two 1 90"]
    expect send("bob", "WANT r two\n") == "OK 3\n2\n4\n5"
  })
}

test "when two images of one position arrive at once, the sharper is used" {
  with_server(() => {
    _ = list_run("ann", "one", "abc", 10)
    _ = list_run("bob", "two", "cba", 90)
    simulate(only: [], () => {
      _ = tasks.all(
        () => send_image("ann", "one 1 a", "dull"),
        () => send_image("bob", "two 3 a", "sharp"),
      )
    })

    expect reel_lines("IMAGE") == ["1 a two 3 90"]
  })
}

test "an image that can't be saved is still wanted" {
  with_server(() => {
    _ = list_run("ann", "one", "a")
    set_disk_fault(each(:full, :error))
    expect send_image("ann", "one 1 a", "x") == "ERR down"
    expect send("bob", "WANT r one\n") == "OK 1\n1"
  })
}

// ## Withdrawing

test "withdrawing a misread run restores the join that it put in doubt" {
  with_server(() => {
    for run in ["12345", "34567"] { _ = list_run("ann", run, run) }
    _ = list_run("bob", "misread", "2345f")
    expect reel_lines("STRETCH") == ["1 6", "2 5"]  // 345 now has two different sequels.

    expect send("ann", "WITHDRAW r misread\n") == "ERR not_yours"
    expect send("bob", "WITHDRAW r misread\n") == "OK"
    expect send("bob", "WITHDRAW r misread\n") == "ERR missing"
    expect reel_lines("STRETCH") == ["1 7"]
  })
}

test "a withdrawn run's images go with it, and aren't given to a new run of that name" {
  with_server(() => {
    add_first_run()
    expect list_run("bob", "one2", "ab_cd", 10) == "OK 1\n5"
    expect send_image("bob", "one2 5 d", "image") == "OK saved"
    expect send("ann", "WITHDRAW r one\n") == "OK"
    expect send("bob", "WANT r one2\n") == "OK 3\n1\n2\n4"
    expect list_run("ann", "one", "12") == "OK 2\n1\n2"
    expect reel_lines("IMAGE") == ["5 d one2 5 10"]
  })
}

test "an image that arrives as its run is withdrawn doesn't outlast it" {
  with_server(() => {
    _ = list_run("ann", "one", "a")
    connect(["ann again"])
    simulate(only: [], () => {
      _ = tasks.all(
        () => send_image("ann", "one 1 a", "image"),
        () => send("ann again", "WITHDRAW r one\nRUN r one 1\nb 50\n"),
      )
    })

    expect reel_lines("MISSING") == ["1 b"]
  })
}

// ## Loops

test "the gaps warn of a reel whose end is joined to its start, even after a power failure" {
  with_server(() => {
    list_runs(["123abcd", "6789123", "bcd5678"])
    if each(false, true) { restart() }
    expect gaps() == """
      OK 9
      SCAN 1 BEFORE 4 1
      NEAR 1 BEFORE 2 AFTER 3
      SCAN 1 AFTER 8 11
      NEAR 1 AFTER 2 BEFORE 3
      SCAN 2 BEFORE 4 1
      NEAR 2 BEFORE 1 AFTER 3
      SCAN 2 AFTER 4 7
      NEAR 2 AFTER 1 BEFORE 3
      LOOP 1 2
      """
    expect stretch_films() == ["6789123abcd", "bcd5678"]
  })
}

test "the warning goes once a run reveals the repeat" {
  with_server(() => {
    list_runs(["123abcd", "6789123", "bcd5678"])
    expect gaps().ends_with("\nLOOP 1 2")
    expect list_run("ann", "w", "_123ab").starts_with("OK")
    expect stretch_films() == ["_123abcd56789123"]
    expect gaps() == "OK 2\nSCAN 1 BEFORE 4 1\nSCAN 1 AFTER 13 16"
  })
}

test "a run that was wound backward closes a loop, until it's withdrawn" {
  with_server(() => {
    list_runs(["123abcd", "6789123", "8765dcb"])
    expect gaps().lines()[0] == "OK 9"
    expect gaps().lines()[9..] == ["LOOP 1 2"]
    expect send("ann", "WITHDRAW r z\n") == "OK"
    expect stretch_films() == ["6789123abcd"]
    expect gaps() == "OK 2\nSCAN 1 BEFORE 3 1\nSCAN 1 AFTER 9 11"
  })
}

test "each pair that forms a loop has its own line" {
  with_server(() => {
    list_runs(["123abcd", "bcd56789123", "bcd4e0f123"])
    expect stretch_films().size == 3
    expect gaps().lines()[0] == "OK 12"
    expect gaps().lines()[11..] == ["LOOP 1 2", "LOOP 1 3"]
  })
}

test "a repeat with only two signatures makes no loop" {
  with_server(() => {
    list_runs(["1_2abcd", "67891_2", "bcd5678"])
    expect stretch_films() == ["1_2abcd567891_2"]
    expect not gaps().contains("LOOP")
  })
}

test "two fits make no loop if they're at the same end, or one is turned round" {
  with_server(() => {
    list_runs(each(["0123a123", "123a123f"], ["123abcd321", "321ef"]))
    expect stretch_films().size == 2
    expect not gaps().contains("LOOP")
  })
}

test "the warning changes no position, and no request for an image" {
  with_server(() => {
    list_runs(["123abcd", "6789123", "bcd5678"])
    for frame in ["1 1", "5 b"] { expect send_image("ann", "x {frame}", frame) == "OK saved" }

    reel = send("bob", "REEL r\n")
    expect gaps().ends_with("\nLOOP 1 2")
    expect send("bob", "REEL r\n") == reel
    expect send("bob", "WANT r y\n") == "OK 6\n1\n2\n3\n4\n6\n7"
    expect send("bob", "WANT r z\n") == "OK 7\n1\n2\n3\n4\n5\n6\n7"
  })
}

// ## Fetching

test "any volunteer can fetch an image, exactly as it was sent" {
  with_server(() => {
    _ = list_run("ann", "one", "ab")
    image = "line\r\nREEL r\n\0end"
    expect send_image("ann", "one 1 a", image) == "OK saved"
    expect send("bob", "FETCH r one 1\n") == fetch_reply(image)
    expect send("bob", "FETCH r one 2\n") == "ERR missing"
  })
}

test "an image whose file has been damaged isn't sent" {
  with_server(() => {
    _ = list_run("ann", "one", "a")
    expect send_image("ann", "one 1 a", "image") == "OK saved"
    path = path_of("image")
    if each(true, false) {
      scenarios.remove_file(path)
    } else {
      scenarios.write_file(path, each("imagf", "imag", "images"))
    }

    expect send("bob", "FETCH r one 1\n") == "ERR damaged"
  })
}

// These two run many times, each with a different crash, power loss or disk fault in `simulate`.
test "whatever fails, an image is whole or still wanted, and a confirmed one is kept" {
  with_server(() => {
    _ = list_run("ann", "one", "a")
    reply = simulate(() => send_image("ann", "one 1 a", "image"))

    restart()
    after = (send("bob", "FETCH r one 1\n"), send("bob", "WANT r one\n"))
    was_saved = after == (fetch_reply("image"), "OK 0")
    was_dropped = after == ("ERR missing", "OK 1\n1")
    expect was_saved or (was_dropped and reply != "OK saved")
  })
}

test "whatever fails, a run is joined or absent, and a confirmed one is kept" {
  with_server(() => {
    _ = list_run("ann", "one", "1234")
    reply = simulate(() => list_run("bob", "two", "2345"))

    restart()
    runs = reel_lines("RUN")
    expect runs == ["one 1 4", "two 2 5"] or (runs == ["one 1 4"] and not reply.starts_with("OK"))
  })
}

// ## Amending

fn mend_misread_frame() {
  list_runs(["123456789", "345f789ab"])
  send_all_images("x", "123456789")
  send_all_images("y", "345f789ab")
  expect stretch_films().size == 2
  expect slips("x") == listing(["DIFFER 6 y 4"])
  expect slips("y") == listing(["DIFFER 4 x 6"])

  expect amend("y 3 5", "6", 60) == listing([10])
  expect slips("x") == "OK 0" and slips("y") == "OK 0"
  expect stretch_films() == ["123456789ab"]
  expect reel_lines("IMAGE").size == 11
  expect reel_lines("IMAGE")[5] == "6 6 x 6 50"
  expect reel_lines("IMAGE")[10] == "11 b y 9 50"
  expect send("bob", "FETCH r y 4\n") == "ERR missing"
  expect send("bob", "FETCH r y 9\n") == fetch_reply("y9")
  expect send_image("ann", "y 4 f", "y4") == "ERR missing"
  expect send_image("ann", "y 10 6", "sharper") == "OK saved"
  expect reel_lines("IMAGE")[5] == "6 6 y 10 60"
}

test "amending a misread frame joins the runs, and keeps the other frames' images" {
  with_server(() => mend_misread_frame())
}

test "an amendment can be sent again, and so can the run as it now stands, after a power failure" {
  with_server(() => {
    mend_misread_frame()
    restart()
    expect amend("y 3 5", "6", 60) == "OK 0"
    frames = listing([
      "1 3 50", "2 4 50", "3 5 50", "10 6 60", "5 7 50", "6 8 50", "7 9 50", "8 a 50", "9 b 50",
    ])
    expect send("bob", "FRAMES r y\n") == frames
    expect list_run("ann", "y", "345f789ab") == "ERR exists"
    as_it_stands = "RUN r y 9\n{frame_lines("345")}6 60\n{frame_lines("789ab")}"
    expect send("ann", as_it_stands) == "OK 0"
    expect send("bob", as_it_stands) == "ERR exists"
    expect send("bob", "FRAMES r y\n") == frames

    // Another sharpness makes it another frame.
    expect amend("y 3 5", "6", 61) == listing([11])
  })
}

test "a skipped frame is put in, and joins a run that was wound backward" {
  with_server(() => {
    list_runs(["12346789", "ba98765432"])
    expect slips("x") == listing(["DIFFER 4 y 7", "DIFFER 5 y 7"])
    expect amend("x 4 5", "5") == listing([1, 2, 3, 4, 9, 5, 6, 7, 8])
    expect stretch_films() == ["123456789ab"]
    expect reel_lines("RUN") == ["x 1 9", "y 11 2"]
  })
}

test "taking out a doubled frame restores the join that it undid" {
  with_server(() => {
    list_runs(["abcdef", "def123", "def1223"])
    expect stretch_films().size == 3
    expect slips("x") == "OK 0"
    expect slips("z") == listing(["DIFFER 6 y 6"])
    expect amend("z 5 7", "") == listing([1, 2, 3, 4, 5, 7])
    expect stretch_films() == ["abcdef123"]
  })
}

test "an amendment can undo a join, and a frame that's put back starts with no image" {
  with_server(() => {
    list_runs(["123456", "456789"])
    send_all_images("x", "123456")
    expect send("bob", "WANT r y\n") == listing([4, 5, 6])

    expect amend("x 5 0", "") == "OK 0"
    expect stretch_films() == ["12345", "456789"]
    expect send("bob", "WANT r y\n") == listing([1, 2, 3, 4, 5, 6])

    expect amend("x 5 0", "6") == listing([7])
    expect stretch_films() == ["123456789"]
    expect reel_lines("MISSING")[0] == "6 6"
    expect send("bob", "WANT r y\n") == listing([3, 4, 5, 6])
  })
}

test "a refused amendment changes nothing, and the connection carries on" {
  with_server(() => {
    expect amend("x 0 0", "1") == "ERR missing"
    list_runs(["12345"])
    expect amend("y 0 0", "1") == "ERR missing"
    expect send("bob", "AMEND r x 1 6 0\n") == "ERR not_yours"
    expect send("bob", "AMEND r x 1 2 0\n") == "ERR not_yours"  // It would have changed nothing.
    expect amend("x 1 6", "") == "ERR missing"
    expect amend("x 3 3", "") == "ERR order"
    expect amend("x 4 2", "") == "ERR order"
    expect amend("x 0 0", "") == "ERR empty"
    expect amend("x 0 1", "_") == listing([1, 2, 3, 4, 5])
    expect send("bob", "FRAMES r x\n").starts_with("OK 6\n6 blank\n1 1 50\n")
  })
}

test "a run of 20,000 frames can't grow, but its numbers go past 20,000" {
  with_server(() => {
    lines = List.filled_by(20_000, i => "{(i + 1).hex(1)} 50\n")
    expect send("ann", "RUN r x 20000\n{lines.join("")}").starts_with("OK 20000\n")
    expect send("ann", "AMEND r x 1 2 1\nffff 50\n") == "ERR full"

    wanted = send("ann", "AMEND r x 1 3 1\nffff 50\n").lines()
    expect wanted.size == 20_001 and wanted[..4] == ["OK 20000", "1", "20001", "3"]
    expect send_image("ann", "x 20001 ffff", "image") == "OK saved"
    expect send("bob", "FETCH r x 20001\n") == fetch_reply("image")
  })
}

test "an amendment that's cut off or malformed changes nothing" {
  with_server(() => {
    list_runs(["123"])
    (rest, reply) = each(("", ""), ("nonsense\nWITHDRAW r x\n", "ERR bad"))
    expect send("ann", "AMEND r x 1 3 2\nf 50\n{rest}") == reply
    reconnect("ann")
    expect send("ann", "FRAMES r x\n") == listing(["1 1 50", "2 2 50", "3 3 50"])
  })
}

test "an image that's still arriving goes by its frame's number, and not by where that was" {
  with_server(() => {
    list_runs(["aaa"])
    connect(["removed", "moved"])

    expect send("removed", image_line("x 2 a", "second") + "sec") == ""
    expect send("moved", image_line("x 3 a", "third") + "th") == ""
    expect amend("x 1 3", "aa") == listing([1, 4, 5, 3])
    expect send("removed", "ond") == "ERR missing"
    expect send("moved", "ird") == "OK saved"
    expect reel_lines("IMAGE") == ["4 a x 3 50"]
  })
}

test "images that are saved as their run is amended stay or go with their frames" {
  with_server(() => {
    list_runs(["aaa"])
    connect(["removed", "moved"])

    (removed, moved, _) = simulate(
      only: [],
      () => tasks.all(
        () => send_image("removed", "x 2 a", "second"),
        () => send_image("moved", "x 3 a", "third"),
        () => amend("x 1 3", "aa"),
      ),
    )

    expect removed is "OK saved" | "ERR missing" and moved == "OK saved"
    expect send("bob", "FETCH r x 2\n") == "ERR missing"
    expect send("bob", "FETCH r x 3\n") == fetch_reply("third")
    expect reel_lines("IMAGE") == ["4 a x 3 50"]
  })
}

test "amendments, a run and a withdrawal that arrive at once all take effect" {
  with_server(() => {
    list_runs(["1f345e7", "567f", "0"])
    connect(["second", "third"])

    simulate(only: [], () => {
      _ = tasks.all(
        () => amend("x 1 3", "2"),
        () => send("second", "AMEND r x 5 7 1\n6 50\n"),
        () => send("third", "WITHDRAW r y\n"),
        () => list_run("bob", "w", "56789"),
      )
    })

    expect stretch_films() == ["123456789", "0"]
    expect send("bob", "WANT r x\n").lines().sorted() == ["1", "3", "4", "5", "7", "8", "9", "OK 7"]
  })
}

test "whatever fails, an amendment is saved whole or not at all, and a confirmed one is kept" {
  with_server(() => {
    list_runs(["1f3", "1234"])
    send_all_images("x", "1f3")
    reads = "REEL r\nFRAMES r x\nFETCH r x 2\nFETCH r x 3\n"
    before = send("bob", reads)
    reply = simulate(() => amend("x 1 3", "2"))

    restart()
    after = send("bob", reads)
    expect amend("x 1 3", "2") == listing([4])
    expect reel_lines("IMAGE") == ["1 1 x 1 50", "3 3 x 3 50"]
    expect after == send("bob", reads) or (after == before and not reply.starts_with("OK"))
  })
}

// ## A name that's used again

test "an image that's still arriving isn't given to a new run of that name" {
  with_server(() => {
    _ = list_run("ann", "x", "12345", 10)
    connect(["late"])
    expect send("late", image_line("x 3 3", "blurry") + "blurr") == ""
    expect send("ann", "WITHDRAW r x\n") == "OK"
    _ = list_run("ann", "x", "12345", each(90, 10))

    expect send("late", "y") == "ERR missing"
    expect files() == []
    expect send("bob", "WANT r x\n") == listing([1, 2, 3, 4, 5])
    expect send_image("late", "x 3 3", "sharp") == "OK saved"
    expect send("bob", "FETCH r x 3\n") == fetch_reply("sharp")
  })
}

test "an image that's still arriving is saved if its run is only repeated" {
  with_server(() => {
    _ = list_run("ann", "x", "12345", 10)
    connect(["late"])
    expect send("late", image_line("x 3 3", "blurry") + "blurr") == ""
    _ = list_run("ann", "x", "12345", 10)
    expect send("late", "y") == "OK saved"
  })
}

test "an amendment that's still arriving doesn't change a new run of that name" {
  with_server(() => {
    list_runs(["12f45"])
    connect(["late"])
    expect send("late", "AMEND r x 2 4 1\n3 50") == ""
    expect send("ann", "WITHDRAW r x\n") == "OK"
    list_runs(["abcde"])
    expect send_image("ann", "x 3 c", "x3") == "OK saved"

    expect send("late", "\n") == "ERR missing"
    expect send("bob", "FRAMES r x\n")
      == listing(["1 a 50", "2 b 50", "3 c 50", "4 d 50", "5 e 50"])
    expect send("bob", "FETCH r x 3\n") == fetch_reply("x3")
  })
}

// What may happen to the name x while a request for it is on its way.
type Meanwhile = withdrawn | sent_by_ann | sent_by_bob | given_image | joined_by_another

fn Meanwhile.happen(self) -> Text {
  match self {
    :withdrawn => send("ann", "WITHDRAW r x\n")
    :sent_by_ann => list_run("ann", "x", "12345")
    :sent_by_bob => list_run("bob", "x", "12345")
    :given_image => send_image("ann", "x 4 4", "x4")
    :joined_by_another => list_run("bob", "y", "34567")
  }
}

// Each kind of request that has more to it than its first line, and is for a run that's there.
fn each_long_request() -> Text {
  each(image_line("x 3 3", "late") + "late", "AMEND r x 3 5 1\nf 50\n", "AMEND r x 3 5 1\n4 50\n")
}

fn all_about_x() -> (Text, List<Text>) { (send("bob", "REEL r\nFRAMES r x\nWANT r x\n"), files()) }

test "a request is carried out just if the run that it began with is still there" (seed: u64) {
  set_time_limit(120s)
  with_server(() => {
    var rng = random.new(seed), is_there = rng.chance(0.8)
    if is_there { list_runs(["12345"]) }
    if rng.chance(0.2) { restart() }
    connect(["late"])
    request = each_long_request()
    cut = rng.between(request.lines()[0].size + 1, request.size - 1)
    expect send("late", request[..cut]) == ""
    for _ in 0..rng.below(8) {
      event = Meanwhile.all[rng.below(Meanwhile.all.size)]
      if event.happen() == "OK" and event is :withdrawn { is_there = false }
    }

    before = all_about_x()
    reply = send("late", request[cut..])
    if is_there {
      expect reply.starts_with("OK") and reply != "OK unneeded"
    } else {
      expect reply == "ERR missing"
      expect all_about_x() == before
    }
  })
}

test "a request that's waiting for the disk or its turn doesn't reach a new run of that name" {
  with_server(() => {
    list_runs(["12345"])
    untouched = all_about_x()
    connect(["rescan", "late"])
    set_disk_fault(:slow(1s))
    begin("ann", "WITHDRAW r x\n")
    begin("rescan", "RUN r x 5\n{frame_lines("12345")}")
    expect send("late", each_long_request()) == "ERR missing"
    expect all_about_x() == untouched
  })
}

// ## Slips

test "a row gives a line at each end where both runs go on, if it has three marks and one place" {
  with_server(() => {
    (x, y, reply) = each(
      ("a123b", "c123d", "OK 2\nDIFFER 1 y 1\nDIFFER 5 y 5"),
      ("a123b", "123d", "OK 1\nDIFFER 5 y 4"),
      ("a1_2b", "c1_2d", "OK 0"),
      ("a123b123c", "d123e", "OK 0"),
    )

    expect slips("x") == "ERR missing"
    list_runs([x, y])
    expect slips("x") == reply
    expect slips("z") == "ERR missing"
  })
}

test "slips name frames by number, in the order of their places and of the runs' ages" {
  with_server(() => {
    for (run, film) in [("old", "123e"), ("x", "123b"), ("new", "c123d")] {
      _ = list_run("ann", run, film)
    }

    _ = amend("x 0 1", "a")
    _ = amend("old 0 1", "f")
    expect slips("x")
      == listing(["DIFFER 5 old 5", "DIFFER 5 new 1", "DIFFER 4 old 4", "DIFFER 4 new 5"])
  })
}

test "slips leave out the runs of the same stretch" {
  with_server(() => {
    list_runs(["a123b456", "456789c123d"])
    expect stretch_films().size == 1
    expect slips("x") == "OK 0"
  })
}
