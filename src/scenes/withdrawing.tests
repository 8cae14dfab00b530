// Withdrawing a run, and what becomes of requests for it that are still on their way.
import random
import tasks
import server/scenarios { set_disk_fault }
import ./steps {
  add_first_run, amend, begin, connect, fetch_reply, files, frame_lines, gaps, image_line, list_run,
  list_runs, listing, reel_lines, restart, send, send_image, stretch_films, with_server,
}

with scenarios

test "withdrawing a misread run restores the join that it put in doubt" {
  with_server(() => {
    for run in ["12345", "34567"] { _ = list_run("ann", run, run) }
    _ = list_run("bob", "misread", "2345f")
    expect reel_lines("STRETCH") == ["1 6", "2 5"]  // 345 now has two different sequels.

    expect send("ann", "WITHDRAW r misread\n") == "ERR not_yours"
    expect send("bob", "WITHDRAW r misread\n") == "OK"
    expect send("bob", "WITHDRAW r misread\n") == "ERR missing"
    expect reel_lines("STRETCH") == ["1 7"]
  })
}

test "a withdrawn run's images go with it, and aren't given to a new run of that name" {
  with_server(() => {
    add_first_run()
    expect list_run("bob", "one2", "ab_cd", 10) == "OK 1\n5"
    expect send_image("bob", "one2 5 d", "image") == "OK saved"
    expect send("ann", "WITHDRAW r one\n") == "OK"
    expect send("bob", "WANT r one2\n") == "OK 3\n1\n2\n4"
    expect list_run("ann", "one", "12") == "OK 2\n1\n2"
    expect reel_lines("IMAGE") == ["5 d one2 5 10"]
  })
}

test "an image that arrives as its run is withdrawn doesn't outlast it" {
  with_server(() => {
    _ = list_run("ann", "one", "a")
    connect(["ann again"])
    simulate(only: [], () => {
      _ = tasks.all(
        () => send_image("ann", "one 1 a", "image"),
        () => send("ann again", "WITHDRAW r one\nRUN r one 1\nb 50\n"),
      )
    })

    expect reel_lines("MISSING") == ["1 b"]
  })
}

// ## A name that's used again

test "an amended run keeps its age and numbers, but one that's withdrawn and sent again is new" {
  with_server(() => {
    list_runs(["123", "abc"])
    expect amend("x 1 3", "f") == listing([1, 4, 3])
    expect stretch_films() == ["1f3", "abc"]

    expect send("ann", "WITHDRAW r x\n") == "OK"
    expect list_run("ann", "x", "1f3") == listing([1, 2, 3])
    expect stretch_films() == ["abc", "1f3"]

    // The reel outlasts its runs.
    for run in ["x", "y"] { expect send("ann", "WITHDRAW r {run}\n") == "OK" }
    restart()
    expect send("ann", "REEL r\n") == "OK 0"
    expect gaps() == "OK 0"
    expect send("ann", "WANT r x\n") == "ERR missing"
    expect send("ann", "GAPS s\n") == "ERR missing"
  })
}

test "an image that's still arriving isn't given to a new run of that name" {
  with_server(() => {
    _ = list_run("ann", "x", "12345", 10)
    connect(["late"])
    expect send("late", image_line("x 3 3", "blurry") + "blurr") == ""
    expect send("ann", "WITHDRAW r x\n") == "OK"
    _ = list_run("ann", "x", "12345", each(90, 10))

    expect send("late", "y") == "ERR missing"
    expect files() == []
    expect send("bob", "WANT r x\n") == listing([1, 2, 3, 4, 5])
    expect send_image("late", "x 3 3", "sharp") == "OK saved"
    expect send("bob", "FETCH r x 3\n") == fetch_reply("sharp")
  })
}

test "an image that's still arriving is saved if its run is only repeated" {
  with_server(() => {
    _ = list_run("ann", "x", "12345", 10)
    connect(["late"])
    expect send("late", image_line("x 3 3", "blurry") + "blurr") == ""
    _ = list_run("ann", "x", "12345", 10)
    expect send("late", "y") == "OK saved"
  })
}

test "an amendment that's still arriving doesn't change a new run of that name" {
  with_server(() => {
    list_runs(["12f45"])
    connect(["late"])
    expect send("late", "AMEND r x 2 4 1\n3 50") == ""
    expect send("ann", "WITHDRAW r x\n") == "OK"
    list_runs(["abcde"])
    expect send_image("ann", "x 3 c", "x3") == "OK saved"

    expect send("late", "\n") == "ERR missing"
    expect send("bob", "FRAMES r x\n")
      == listing(["1 a 50", "2 b 50", "3 c 50", "4 d 50", "5 e 50"])
    expect send("bob", "FETCH r x 3\n") == fetch_reply("x3")
  })
}

// What may happen to the name x while a request for it is on its way.
type Meanwhile = withdrawn | sent_by_ann | sent_by_bob | given_image | joined_by_another

fn Meanwhile.happen(self) -> Text {
  match self {
    :withdrawn => send("ann", "WITHDRAW r x\n")
    :sent_by_ann => list_run("ann", "x", "12345")
    :sent_by_bob => list_run("bob", "x", "12345")
    :given_image => send_image("ann", "x 4 4", "x4")
    :joined_by_another => list_run("bob", "y", "34567")
  }
}

// Each kind of request that has more to it than its first line, and is for a run that's there.
fn each_long_request() -> Text {
  each(image_line("x 3 3", "late") + "late", "AMEND r x 3 5 1\nf 50\n", "AMEND r x 3 5 1\n4 50\n")
}

fn all_about_x() -> (Text, List<Text>) { (send("bob", "REEL r\nFRAMES r x\nWANT r x\n"), files()) }

test "a request is carried out just if the run that it began with is still there" (seed: u64) {
  set_time_limit(120s)
  with_server(() => {
    var rng = random.new(seed), is_there = rng.chance(0.8)
    if is_there { list_runs(["12345"]) }
    if rng.chance(0.2) { restart() }
    connect(["late"])
    request = each_long_request()
    cut = rng.between(request.lines()[0].size + 1, request.size - 1)
    expect send("late", request[..cut]) == ""
    for _ in 0..rng.below(8) {
      event = Meanwhile.all[rng.below(Meanwhile.all.size)]
      if event.happen() == "OK" and event is :withdrawn { is_there = false }
    }

    before = all_about_x()
    reply = send("late", request[cut..])
    if is_there {
      expect reply.starts_with("OK") and reply != "OK unneeded"
    } else {
      expect reply == "ERR missing"
      expect all_about_x() == before
    }
  })
}

test "a request that's waiting for the disk or its turn doesn't reach a new run of that name" {
  with_server(() => {
    list_runs(["12345"])
    untouched = all_about_x()
    connect(["rescan", "late"])
    set_disk_fault(:slow(1s))
    begin("ann", "WITHDRAW r x\n")
    begin("rescan", "RUN r x 5\n{frame_lines("12345")}")
    expect send("late", each_long_request()) == "ERR missing"
    expect all_about_x() == untouched
  })
}
