// Finding a scanner's slip with SLIPS, and mending it with AMEND.
import tasks
import server/scenarios
import ./steps {
  amend, connect, fetch_reply, frame_lines, gaps, image_line, list_run, list_runs, listing,
  reconnect, reel_lines, restart, send, send_all_images, send_image, slips, stretch_films,
  with_server,
}

with scenarios

// ## Slips

test "a row gives a line at each end where both runs go on, if it has three marks and one place" {
  with_server(() => {
    (x, y, reply) = each(
      ("a123b", "c123d", "OK 2\nDIFFER 1 y 1\nDIFFER 5 y 5"),
      ("a123b", "123d", "OK 1\nDIFFER 5 y 4"),
      ("a1_2b", "c1_2d", "OK 0"),
      ("a123b123c", "d123e", "OK 0"),
    )

    expect slips("x") == "ERR missing"
    list_runs([x, y])
    expect slips("x") == reply
    expect slips("z") == "ERR missing"
  })
}

test "slips name frames by number, in the order of their places and of the runs' ages" {
  with_server(() => {
    for (run, film) in [("old", "123e"), ("x", "123b"), ("new", "c123d")] {
      _ = list_run("ann", run, film)
    }

    _ = amend("x 0 1", "a")
    _ = amend("old 0 1", "f")
    expect slips("x")
      == listing(["DIFFER 5 old 5", "DIFFER 5 new 1", "DIFFER 4 old 4", "DIFFER 4 new 5"])
  })
}

test "slips leave out the runs of the same stretch" {
  with_server(() => {
    list_runs(["a123b456", "456789c123d"])
    expect stretch_films().size == 1
    expect slips("x") == "OK 0"
  })
}

// ## Amending

fn mend_misread_frame() {
  list_runs(["123456789", "345f789ab"])
  send_all_images("x", "123456789")
  send_all_images("y", "345f789ab")
  expect stretch_films().size == 2
  expect slips("x") == listing(["DIFFER 6 y 4"])
  expect slips("y") == listing(["DIFFER 4 x 6"])

  expect amend("y 3 5", "6", 60) == listing([10])
  expect slips("x") == "OK 0" and slips("y") == "OK 0"
  expect stretch_films() == ["123456789ab"]
  expect reel_lines("IMAGE").size == 11
  expect reel_lines("IMAGE")[5] == "6 6 x 6 50"
  expect reel_lines("IMAGE")[10] == "11 b y 9 50"
  expect send("bob", "FETCH r y 4\n") == "ERR missing"
  expect send("bob", "FETCH r y 9\n") == fetch_reply("y9")
  expect send_image("ann", "y 4 f", "y4") == "ERR missing"
  expect send_image("ann", "y 10 6", "sharper") == "OK saved"
  expect reel_lines("IMAGE")[5] == "6 6 y 10 60"
}

test "amending a misread frame joins the runs, and keeps the other frames' images" {
  with_server(() => mend_misread_frame())
}

test "an amendment can be sent again, and so can the run as it now stands, after a power failure" {
  with_server(() => {
    mend_misread_frame()
    restart()
    expect amend("y 3 5", "6", 60) == "OK 0"
    frames = listing([
      "1 3 50", "2 4 50", "3 5 50", "10 6 60", "5 7 50", "6 8 50", "7 9 50", "8 a 50", "9 b 50",
    ])
    expect send("bob", "FRAMES r y\n") == frames
    expect list_run("ann", "y", "345f789ab") == "ERR exists"
    as_it_stands = "RUN r y 9\n{frame_lines("345")}6 60\n{frame_lines("789ab")}"
    expect send("ann", as_it_stands) == "OK 0"
    expect send("bob", as_it_stands) == "ERR exists"
    expect send("bob", "FRAMES r y\n") == frames

    // Another sharpness makes it another frame.
    expect amend("y 3 5", "6", 61) == listing([11])
  })
}

test "a skipped frame is put in, and joins a run that was wound backward" {
  with_server(() => {
    list_runs(["12346789", "ba98765432"])
    expect slips("x") == listing(["DIFFER 4 y 7", "DIFFER 5 y 7"])
    expect amend("x 4 5", "5") == listing([1, 2, 3, 4, 9, 5, 6, 7, 8])
    expect stretch_films() == ["123456789ab"]
    expect reel_lines("RUN") == ["x 1 9", "y 11 2"]
  })
}

test "taking out a doubled frame restores the join that it undid" {
  with_server(() => {
    list_runs(["abcdef", "def123", "def1223"])
    expect stretch_films().size == 3
    expect slips("x") == "OK 0"
    expect slips("z") == listing(["DIFFER 6 y 6"])
    expect amend("z 5 7", "") == listing([1, 2, 3, 4, 5, 7])
    expect stretch_films() == ["abcdef123"]
  })
}

test "one misread in a second long run makes a good run inside it loose, until it's amended" {
  with_server(() => {
    list_runs(["123456789", "2345"])
    expect stretch_films() == ["123456789"]

    expect list_run("ann", "z", "1234567f9").starts_with("OK")
    expect stretch_films() == ["123456789", "2345", "1234567f9"]
    expect gaps().lines().filter(line => line.starts_with("LOOSE"))
      == ["LOOSE 2 BEFORE", "LOOSE 2 AFTER"]
    expect slips("y") == "OK 0"
    expect slips("z") == listing(["DIFFER 8 x 8"])

    expect amend("z 7 9", "8").starts_with("OK")
    expect stretch_films() == ["123456789"]
  })
}

test "an amendment can undo a join, and a frame that's put back starts with no image" {
  with_server(() => {
    list_runs(["123456", "456789"])
    send_all_images("x", "123456")
    expect send("bob", "WANT r y\n") == listing([4, 5, 6])

    expect amend("x 5 0", "") == "OK 0"
    expect stretch_films() == ["12345", "456789"]
    expect send("bob", "WANT r y\n") == listing([1, 2, 3, 4, 5, 6])

    expect amend("x 5 0", "6") == listing([7])
    expect stretch_films() == ["123456789"]
    expect reel_lines("MISSING")[0] == "6 6"
    expect send("bob", "WANT r y\n") == listing([3, 4, 5, 6])
  })
}

test "a refused amendment changes nothing, and the connection carries on" {
  with_server(() => {
    expect amend("x 0 0", "1") == "ERR missing"
    list_runs(["12345"])
    expect amend("y 0 0", "1") == "ERR missing"
    expect send("bob", "AMEND r x 1 6 0\n") == "ERR not_yours"
    expect send("bob", "AMEND r x 1 2 0\n") == "ERR not_yours"  // It would have changed nothing.
    expect amend("x 1 6", "") == "ERR missing"
    expect amend("x 3 3", "") == "ERR order"
    expect amend("x 4 2", "") == "ERR order"
    expect amend("x 0 0", "") == "ERR empty"
    expect amend("x 0 1", "_") == listing([1, 2, 3, 4, 5])
    expect send("bob", "FRAMES r x\n").starts_with("OK 6\n6 blank\n1 1 50\n")
  })
}

test "a run of 20,000 frames can't grow, but its numbers go past 20,000" {
  with_server(() => {
    lines = List.filled_by(20_000, i => "{(i + 1).hex(1)} 50\n")
    expect send("ann", "RUN r x 20000\n{lines.join("")}").starts_with("OK 20000\n")
    expect send("ann", "AMEND r x 1 2 1\nffff 50\n") == "ERR full"

    wanted = send("ann", "AMEND r x 1 3 1\nffff 50\n").lines()
    expect wanted.size == 20_001 and wanted[..4] == ["OK 20000", "1", "20001", "3"]
    expect send_image("ann", "x 20001 ffff", "image") == "OK saved"
    expect send("bob", "FETCH r x 20001\n") == fetch_reply("image")
  })
}

test "an amendment that's cut off or malformed changes nothing" {
  with_server(() => {
    list_runs(["123"])
    (rest, reply) = each(("", ""), ("nonsense\nWITHDRAW r x\n", "ERR bad"))
    expect send("ann", "AMEND r x 1 3 2\nf 50\n{rest}") == reply
    reconnect("ann")
    expect send("ann", "FRAMES r x\n") == listing(["1 1 50", "2 2 50", "3 3 50"])
  })
}

test "an image that's still arriving goes by its frame's number, and not by where that was" {
  with_server(() => {
    list_runs(["aaa"])
    connect(["removed", "moved"])

    expect send("removed", image_line("x 2 a", "second") + "sec") == ""
    expect send("moved", image_line("x 3 a", "third") + "th") == ""
    expect amend("x 1 3", "aa") == listing([1, 4, 5, 3])
    expect send("removed", "ond") == "ERR missing"
    expect send("moved", "ird") == "OK saved"
    expect reel_lines("IMAGE") == ["4 a x 3 50"]
  })
}

test "images that are saved as their run is amended stay or go with their frames" {
  with_server(() => {
    list_runs(["aaa"])
    connect(["removed", "moved"])

    (removed, moved, _) = simulate(
      only: [],
      () => tasks.all(
        () => send_image("removed", "x 2 a", "second"),
        () => send_image("moved", "x 3 a", "third"),
        () => amend("x 1 3", "aa"),
      ),
    )

    expect removed is "OK saved" | "ERR missing" and moved == "OK saved"
    expect send("bob", "FETCH r x 2\n") == "ERR missing"
    expect send("bob", "FETCH r x 3\n") == fetch_reply("third")
    expect reel_lines("IMAGE") == ["4 a x 3 50"]
  })
}

test "amendments, a run and a withdrawal that arrive at once all take effect" {
  with_server(() => {
    list_runs(["1f345e7", "567f", "0"])
    connect(["second", "third"])

    simulate(only: [], () => {
      _ = tasks.all(
        () => amend("x 1 3", "2"),
        () => send("second", "AMEND r x 5 7 1\n6 50\n"),
        () => send("third", "WITHDRAW r y\n"),
        () => list_run("bob", "w", "56789"),
      )
    })

    expect stretch_films() == ["123456789", "0"]
    expect send("bob", "WANT r x\n").lines().sorted() == ["1", "3", "4", "5", "7", "8", "9", "OK 7"]
  })
}

test "whatever fails, an amendment is saved whole or not at all, and a confirmed one is kept" {
  with_server(() => {
    list_runs(["1f3", "1234"])
    send_all_images("x", "1f3")
    reads = "REEL r\nFRAMES r x\nFETCH r x 2\nFETCH r x 3\n"
    before = send("bob", reads)
    reply = simulate(() => amend("x 1 3", "2"))

    restart()
    after = send("bob", reads)
    expect amend("x 1 3", "2") == listing([4])
    expect reel_lines("IMAGE") == ["1 1 x 1 50", "3 3 x 3 50"]
    expect after == send("bob", reads) or (after == before and not reply.starts_with("OK"))
  })
}
