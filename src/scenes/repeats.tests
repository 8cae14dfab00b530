// Reels on which frames repeat, and the warning of a loop.
import server/scenarios
import ./steps {
  gaps, list_run, list_runs, listing, restart, send, send_image, slips, stretch_films, with_server,
}

with scenarios

// ## With no warning

test "cards that repeat in the middle of a reel hide the film between, until a run shows both" {
  with_server(() => {
    list_runs(["abcd123", "123789e"])
    expect stretch_films() == ["abcd123789e"]
    expect gaps() == listing(["SCAN 1 BEFORE 3 1", "SCAN 1 AFTER 9 11"])

    expect list_run("ann", "z", "d1234561237").starts_with("OK")
    expect stretch_films() == ["abcd123456123789e"]
  })
}

test "a run that ends in a retake stays apart, and nothing says why" {
  with_server(() => {
    list_runs(["1234123456789", "2341234"])
    expect stretch_films() == ["1234123456789", "2341234"]
    expect not gaps().contains("LOOSE") and not gaps().contains("LOOP")
    expect slips("x") == "OK 0" and slips("y") == "OK 0"
  })
}

// ## Loops

test "the gaps warn of a reel whose end is joined to its start, even after a power failure" {
  with_server(() => {
    list_runs(["123abcd", "6789123", "bcd5678"])
    if each(false, true) { restart() }
    expect gaps() == """
      OK 9
      SCAN 1 BEFORE 4 1
      NEAR 1 BEFORE 2 AFTER 3
      SCAN 1 AFTER 8 11
      NEAR 1 AFTER 2 BEFORE 3
      SCAN 2 BEFORE 4 1
      NEAR 2 BEFORE 1 AFTER 3
      SCAN 2 AFTER 4 7
      NEAR 2 AFTER 1 BEFORE 3
      LOOP 1 2
      """
    expect stretch_films() == ["6789123abcd", "bcd5678"]
  })
}

test "the warning goes once a run reveals the repeat" {
  with_server(() => {
    list_runs(["123abcd", "6789123", "bcd5678"])
    expect gaps().ends_with("\nLOOP 1 2")
    expect list_run("ann", "w", "_123ab").starts_with("OK")
    expect stretch_films() == ["_123abcd56789123"]
    expect gaps() == "OK 2\nSCAN 1 BEFORE 4 1\nSCAN 1 AFTER 13 16"
  })
}

test "a run that was wound backward closes a loop, until it's withdrawn" {
  with_server(() => {
    list_runs(["123abcd", "6789123", "8765dcb"])
    expect gaps().lines()[0] == "OK 9"
    expect gaps().lines()[9..] == ["LOOP 1 2"]
    expect send("ann", "WITHDRAW r z\n") == "OK"
    expect stretch_films() == ["6789123abcd"]
    expect gaps() == "OK 2\nSCAN 1 BEFORE 3 1\nSCAN 1 AFTER 9 11"
  })
}

test "each pair that forms a loop has its own line" {
  with_server(() => {
    list_runs(["123abcd", "bcd56789123", "bcd4e0f123"])
    expect stretch_films().size == 3
    expect gaps().lines()[0] == "OK 12"
    expect gaps().lines()[11..] == ["LOOP 1 2", "LOOP 1 3"]
  })
}

test "a repeat with only two signatures makes no loop" {
  with_server(() => {
    list_runs(["1_2abcd", "67891_2", "bcd5678"])
    expect stretch_films() == ["1_2abcd567891_2"]
    expect not gaps().contains("LOOP")
  })
}

test "two fits make no loop if they're at the same end, or one is turned round" {
  with_server(() => {
    list_runs(each(["0123a123", "123a123f"], ["123abcd321", "321ef"]))
    expect stretch_films().size == 2
    expect not gaps().contains("LOOP")
  })
}

test "the warning changes no position, and no request for an image" {
  with_server(() => {
    list_runs(["123abcd", "6789123", "bcd5678"])
    for frame in ["1 1", "5 b"] { expect send_image("ann", "x {frame}", frame) == "OK saved" }

    reel = send("bob", "REEL r\n")
    expect gaps().ends_with("\nLOOP 1 2")
    expect send("bob", "REEL r\n") == reel
    expect send("bob", "WANT r y\n") == "OK 6\n1\n2\n3\n4\n6\n7"
    expect send("bob", "WANT r z\n") == "OK 7\n1\n2\n3\n4\n5\n6\n7"
  })
}
