// Restoring a damaged file, by sending its image again.
import random
import server/scenarios { send_sigterm, set_disk_fault, start }
import ./steps {
  add_five_images, begin, checksum_of, connect, fetch_reply, files, image_line, images_of, list_run,
  list_runs, path_of, reconnect, restart, send, send_all_images, send_image, with_server,
}

with scenarios

test "a file that's damaged or gone is restored by sending its image again" {
  with_server(() => {
    add_five_images()
    reads = "WANT r x\nREEL r\n"
    before = send("bob", reads)
    scenarios.write_file(path_of("x3"), "zz")
    scenarios.remove_file(path_of("x4"))

    expect send("ann", image_line("x 3 3", "x3") + "zz") == "ERR checksum"
    expect send_image("ann", "x 3 3", "other") == "OK unneeded"
    expect send_image("bob", "x 3 3", "x3") == "ERR not_yours"
    expect send("bob", "FETCH r x 3\n") == "ERR damaged"
    expect before.starts_with("OK 0\n") and send("bob", reads) == before

    for number in [3, 4] {
      expect send_image("ann", "x {number} {number}", "x{number}") == "OK saved"
    }

    if each(false, true) { restart() }
    for number in [3, 4] {
      expect send("bob", "FETCH r x {number}\n") == fetch_reply("x{number}")
    }

    expect send_image("ann", "x 3 3", "x3") == "OK unneeded"
    expect files() == images_of("x", [1, 2, 3, 4, 5])
    expect send("bob", reads) == before
  })
}

test "with the images folder and the reserve gone, one image restores a file that two reels share" {
  with_server(() => {
    list_runs(["1"])
    expect send("bob", "RUN s y 1\na 50\n") == "OK 1\n1"
    image_of_y = "IMAGE s y 1 a 4 {checksum_of("same")}\nsame"
    expect send_image("ann", "x 1 1", "same") == "OK saved"
    expect send("bob", image_of_y) == "OK saved"

    send_sigterm()
    scenarios.remove_file(path_of("same"))
    scenarios.main_host()
      .edit_disk(disk => { expect disk.folders.swap_remove("data/images") is not none })

    scenarios.remove_file("data/reserve")
    start([])
    for volunteer in ["ann", "bob"] { reconnect(volunteer) }

    expect send("ann", "FETCH r x 1\n") == "ERR damaged"
    expect send("bob", image_of_y) == "OK saved"
    expect send("ann", "FETCH r x 1\n") == fetch_reply("same")
    expect send_image("ann", "x 1 1", "same") == "OK unneeded"
    expect files() == ["same"]
    expect scenarios.read_file_bytes("data/reserve") is not none
  })
}

// x's first two frames share a file, and y's sharper image has outdone its third.
const confirmed_images: List<(Text, Int, Text)> = [
  ("x", 1, "aa"),
  ("x", 2, "aa"),
  ("x", 3, "bb"),
  ("y", 3, "cc"),
]

test "a file only changes when a frame's own image is sent, and that always mends it" (seed: u64) {
  set_time_limit(120s)
  with_server(() => {
    _ = list_run("ann", "x", "123", 10)
    _ = list_run("ann", "y", "123", 90)
    var rng = random.new(seed), on_disk = Map<Text, Text>()
    for (run, number, image) in confirmed_images {
      expect send_image("ann", "{run} {number} {number}", image) == "OK saved"
      on_disk[image] = image
    }

    for _ in 0..12 {
      (run, number, image) = confirmed_images[rng.below(confirmed_images.size)]
      other = ["aa", "bb", "cc", "a", "aaa"][rng.below(5)]
      match rng.below(6) {
        0 => {
          if on_disk.swap_remove(image) is not none { scenarios.remove_file(path_of(image)) }
        }
        1 | 2 => {
          damage = if rng.chance(0.2) { "" } else { other }
          scenarios.write_file(path_of(image), damage)
          on_disk[image] = damage
        }
        else => {
          named = if rng.chance(0.7) { image } else { other }
          sent = if rng.chance(0.7) { named } else { other }
          reply =
            send("ann", "IMAGE r {run} {number} {number} {sent.size} {checksum_of(named)}\n{sent}")
          if named != image or on_disk.get(image) == image {
            expect reply == "OK unneeded"
          } else if sent != image {
            expect reply == "ERR checksum"
          } else {
            expect reply == "OK saved"
            on_disk[image] = image
          }
        }
      }

      expect files() == on_disk.values().sorted()
      expect send("bob", "FETCH r {run} {number}\n")
        == if on_disk.get(image) == image { fetch_reply(image) } else { "ERR damaged" }
    }
  })
}

test "a file that's being restored when its frame is taken out doesn't stay" {
  with_server(() => {
    add_five_images()
    scenarios.remove_file(path_of("x3"))
    connect(["image"])
    removal = each("WITHDRAW r x\n", "AMEND r x 2 4 0\n")
    set_disk_fault(:slow(1s))
    if each(true, false) {
      begin("ann", removal)
      expect send_image("image", "x 3 3", "x3") == "ERR missing"
    } else {
      begin("image", image_line("x 3 3", "x3") + "x3")
      expect send("ann", removal).starts_with("OK")
      expect send("image", "") == "ERR missing"
    }

    expect not files().has("x3")
  })
}

test "whatever fails, a file is restored whole or not at all, and a confirmed one stays" {
  with_server(() => {
    list_runs(["1"])
    send_all_images("x", "1")
    scenarios.write_file(path_of("x1"), "zz")
    reply = simulate(() => send_image("ann", "x 1 1", "x1"))

    restart()
    held = scenarios.read_file(path_of("x1"))
    expect reply != "OK unneeded"
    expect held == "x1" or (held == "zz" and reply != "OK saved")
  })
}
