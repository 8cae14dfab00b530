// What still works when the disk or the memory is full.
import runtime
import tasks
import server/scenarios { checkpoint, power_loss, send_sigterm, set_disk_fault, start }
import ./steps {
  add_first_run, add_five_images, amend, checksum_of, connect, files, frame_lines, image_line,
  images_of, list_run, listing, path_of, reconnect, restart, send, send_image, set_free_bytes,
  with_server,
}

with scenarios

test "once the disk is full, a new run is refused, and the reel can still be read" {
  with_server(() => {
    add_first_run()
    reads = "REEL r\nGAPS r\nWANT r one\nFETCH r one 1\n"
    before = send("bob", reads)
    set_disk_fault(:full)
    expect list_run("ann", "two", "123") == "ERR down"
    expect send("bob", reads) == before
  })
}

test "a withdrawal makes room on a full disk, while others' writes are being refused" {
  with_server(() => {
    add_five_images()
    connect(["other"])
    set_free_bytes(0)
    large_run = "RUN s x 2000\n{frame_lines("a".repeat(2000))}"
    expect send("bob", large_run) == "ERR down"
    (reply, _) = simulate(only: [], () => {
      tasks.all(() => send("ann", "WITHDRAW r x\n"), () => send("other", large_run))
    })

    expect reply == "OK"
    expect files() == []
  })
}

test "when memory is short, additions are refused, but not removals, repeats or restores" {
  with_server(() => {
    add_five_images()
    _ = list_run("ann", "y", "a")
    scenarios.remove_file(path_of("x1"))
    runtime.simulate_memory_shortage(true)
    expect send(
      "ann",
      each("RUN r z 1\nb 50\n", "AMEND r y 1 0 1\nb 50\n", image_line("y 1 a", "y1") + "y1"),
    ) == "ERR down"

    reconnect("ann")
    expect list_run("ann", "y", "a") == listing([1])
    expect send_image("ann", "x 1 1", "x1") == "OK saved"
    expect amend("x 4 0", "") == "OK 0"
    expect send("ann", "WITHDRAW r x\n") == "OK"
    expect files() == []
  })
}

// Its signatures have 16 digits, and count up from `start`.
fn list_long_run(reel: Str, run: Str, start: Int, size: Size) -> Text {
  lines = List.filled_by(size, i => "f{(start + i).hex(15)} 50\n")
  send("ann", "RUN {reel} {run} {size}\n{lines.join("")}")
}

test "on a full disk, frames and a run can be taken out of a reel that's near its limit" {
  set_time_limit(120s)
  with_server(() => {
    add_five_images()
    for i in 0..33 {
      expect list_long_run("r", "run{i}", 2990 * i, 3000).starts_with("OK")
    }

    scenarios.wait(1m)

    set_free_bytes(0)
    expect amend("x 3 0", "") == "OK 0"
    expect files() == images_of("x", [1, 2, 3])
    set_free_bytes(0)
    expect send("ann", "WITHDRAW r x\n") == "OK"
    expect files() == []

    set_free_bytes(1 << 30)
    restart()
    reel = send("bob", "REEL r\n")
    expect reel.count("STRETCH") == 1 and reel.contains("STRETCH 1 98680\n")
    expect not reel.contains("RUN x")
  })
}

// Something else takes every byte that's freed. Runs that overlap come apart as they're amended, so
// those removals leave more to be saved than there was.
test "once runs have filled the disk, they can all be amended and withdrawn while it stays full" {
  set_time_limit(120s)
  with_server(() => {
    (reel_count, step) = each((1, 4990), (1, 0), (4, 0))
    set_free_bytes(8 << 20)
    var runs = List<(Text, Text)>()
    loop {
      (reel, run) = ("r{runs.size % reel_count}", "run{runs.size}")
      reply = list_long_run(reel, run, step * runs.size, 5000)
      if reply == "ERR down" { break }
      expect reply.starts_with("OK 5000\n")
      runs.push((reel, run))
    }

    expect runs.size >= 8
    reconnect("ann")
    since = checkpoint()
    for i, (reel, run) in runs {
      set_free_bytes(0)
      expect send("ann", "AMEND {reel} {run} {10 + i} {12 + i} 0\n").starts_with("OK 4999\n")
    }

    for (reel, run) in runs {
      set_free_bytes(0)
      expect send("ann", "WITHDRAW {reel} {run}\n") == "OK"
    }

    expect not since.was_logged("can't shorten")
    set_free_bytes(1 << 30)
    restart()
    for (reel, _) in runs { expect send("bob", "REEL {reel}\n") == "OK 0" }
  })
}

test "the room that's kept doesn't wear away, however many removals use it" {
  set_time_limit(120s)
  with_server(() => {
    _ = list_long_run("r", "x", 0, 1000)
    for right in 2..400 {
      set_free_bytes(0)
      expect amend("x 0 {right}", "").starts_with("OK {1001 - right}\n")
    }
  })
}

// Taking x out of this reel writes more than the store's own reserve has room for.
fn add_large_reel() {
  add_five_images()
  for i in 0..2 {
    expect list_long_run("r", "run{i}", 19_990 * i, 20_000).starts_with("OK")
  }
}

test "the room that's kept for a removal isn't taken by others' runs and images" {
  set_time_limit(120s)
  with_server(() => {
    add_large_reel()
    _ = send("bob", "RUN s y 1\na 50\n")
    connect(["other"])
    image = "i".repeat(4 << 20)
    set_free_bytes(0)
    set_disk_fault(:slow(100ms))
    delay = each(0ms, 150ms, 400ms)
    since = checkpoint()
    replies = tasks.all(
      () => send("ann", "WITHDRAW r x\n"),
      () => {
        _ = tasks.sleep(delay)
        tasks.all(
          () => send("bob", "IMAGE s y 1 a {image.size} {checksum_of(image)}\n{image}"),
          () => send("other", "RUN t x 20000\n{frame_lines("_".repeat(20_000))}"),
        )
      },
    )

    // The others may have whatever the removal freed.
    expect replies.0 == "OK"
    expect not since.was_logged("can't keep room") and not since.was_logged("can't shorten")
  })
}

test "a removal works after a start on a full disk, and gives its room back" {
  set_time_limit(120s)
  with_server(() => {
    add_large_reel()
    has_crashed = each(false, true)
    if has_crashed { power_loss() } else { send_sigterm() }
    set_free_bytes(0)
    start([])
    reconnect("ann")

    // The store has no room to recover in, so the operator does as README.md says.
    if has_crashed {
      expect send("ann", "WITHDRAW r run0\n") == "ERR down"
      send_sigterm()
      set_free_bytes(scenarios.read_file_bytes("data/reserve")?.size else 0)
      scenarios.remove_file("data/reserve")
      start([])
      reconnect("ann")
    }

    expect send("ann", "WITHDRAW r run0\n") == "OK"
    expect list_long_run("r", "run0", 0, 3000).starts_with("OK")
  })
}

test "a removal works however long the disk has been refusing additions" {
  set_time_limit(120s)
  with_server(() => {
    add_large_reel()
    set_free_bytes(0)
    for _ in 0..8 {
      expect list_run("bob", "y", "a") == "ERR down"
      reconnect("bob")
    }

    scenarios.wait(each(0s, 24h))
    for run in ["x", "run0", "run1"] {
      reconnect("ann")
      set_free_bytes(0)
      expect send("ann", "WITHDRAW r {run}\n") == "OK"
    }
  })
}

test "a disk that takes no writes, whatever is freed, refuses a removal and loses no file" {
  with_server(() => {
    add_five_images()
    set_disk_fault(:full)
    expect send("ann", "WITHDRAW r x\n") == "ERR down"
    expect files() == images_of("x", [1, 2, 3, 4, 5])
  })
}
