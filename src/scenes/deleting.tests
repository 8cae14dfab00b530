// Which image files are deleted, and when.
import tasks
import server/scenarios { checkpoint, set_disk_fault }
import ./steps {
  add_five_images, amend, begin, checksum_of, connect, fetch_reply, files, image_line, images_of,
  list_run, list_runs, listing, path_of, reel_lines, restart, send, send_all_images, send_image,
  with_server,
}

with scenarios

test "a withdrawn run's files are gone by the reply, and stay gone after a power failure" {
  with_server(() => {
    add_five_images()
    expect send("ann", "WITHDRAW r x\n") == "OK"
    expect files() == []
    expect send("bob", "FETCH r x 1\n") == "ERR missing"
    restart()
    expect files() == []
    expect send("bob", "REEL r\n") == "OK 0"
  })
}

test "only the files of frames that go are deleted, and none by a request that changes nothing" {
  with_server(() => {
    list_runs(["123456789", "345f789ab"])
    send_all_images("x", "123456789")
    send_all_images("y", "345f789ab")
    of_x = images_of("x", [1, 2, 3, 4, 5, 6, 7, 8, 9])
    expect amend("y 3 5", "6", 60) == listing([10])
    expect files() == of_x + images_of("y", [1, 2, 3, 5, 6, 7, 8, 9])

    // x6 is outdone, and stays.
    expect send_image("ann", "y 10 6", "y10") == "OK saved"
    all_18 = of_x + images_of("y", [1, 10, 2, 3, 5, 6, 7, 8, 9])
    expect files() == all_18
    expect reel_lines("IMAGE")[5] == "6 6 y 10 60"
    expect send("bob", "FETCH r x 6\n") == fetch_reply("x6")

    expect amend("y 3 5", "6", 60) == "OK 0"
    expect amend("y 5 3", "") == "ERR order"
    expect amend("y 0 0", "") == "ERR empty"
    expect send("bob", "WITHDRAW r y\n") == "ERR not_yours"
    expect files() == all_18

    expect send("ann", "WITHDRAW r y\n") == "OK"
    expect files() == of_x
    expect reel_lines("IMAGE")[5] == "6 6 x 6 50"
  })
}

test "an amendment deletes the files of images that were saved before the server started" {
  with_server(() => {
    add_five_images()
    restart()
    expect amend("x 0 3", "") == "OK 0"
    expect files() == ["x3", "x4", "x5"]
  })
}

test "a file that has already gone doesn't stop a withdrawal, and isn't logged" {
  with_server(() => {
    add_five_images()
    scenarios.remove_file(path_of("x2"))
    since = checkpoint()
    expect send("ann", "WITHDRAW r x\n") == "OK"
    expect files() == []
    expect since.log_lines() == []
  })
}

test "a file that can't be deleted is logged, and the others still go" {
  with_server(() => {
    add_five_images()
    scenarios.main_host().edit_disk(disk => disk.denied.push(path_of("x2")))
    since = checkpoint()
    (request, reply, left) =
      each(("WITHDRAW r x\n", "OK", "x2"), ("AMEND r x 0 5 0\n", "OK 0", "x2 x5"))
    expect send("ann", request) == reply
    expect files().join(" ") == left
    expect since.log_lines().size == 1 and since.was_logged(checksum_of("x2"))
  })
}

// The reel is named as the file is, in case their slots could be confused.
test "a file that's shared stays until its last image goes, in whichever run or reel" {
  with_server(() => {
    list_runs(["123", "a"])
    for frame in ["x 1 1", "x 2 2", "x 3 3", "y 1 a"] {
      expect send_image("ann", frame, "same") == "OK saved"
    }

    other = checksum_of("same")
    expect send("bob", "RUN {other} x 1\nf 50\n") == listing([1])
    expect send("bob", "IMAGE {other} x 1 f 4 {checksum_of("same")}\nsame") == "OK saved"
    if each(false, true) { restart() }

    expect amend("x 0 2", "") == "OK 0"
    expect send("bob", "FETCH r x 2\n") == fetch_reply("same")
    expect send("ann", "WITHDRAW r x\n") == "OK"
    expect send("bob", "FETCH r y 1\n") == fetch_reply("same")
    expect send("ann", "WITHDRAW r y\n") == "OK"
    expect send("bob", "FETCH {other} x 1\n") == fetch_reply("same")
    expect send("bob", "WITHDRAW {other} x\n") == "OK"
    expect files() == []
  })
}

test "an image that's saved as its twin is taken out keeps its file" {
  with_server(() => {
    list_runs(["1"])
    expect send_image("ann", "x 1 1", "same") == "OK saved"
    _ = list_run("bob", "y", "a")

    // Each delay has the withdrawal meet another step of the save.
    set_disk_fault(:slow(1s))
    delay = 500ms * each(0..8)
    replies = tasks.all(
      () => send_image("bob", "y 1 a", "same"),
      () => {
        _ = tasks.sleep(delay)
        send("ann", "WITHDRAW r x\n")
      },
    )

    expect replies == ("OK saved", "OK")
    expect send("bob", "FETCH r y 1\n") == fetch_reply("same")
  })
}

test "as two runs that share files are withdrawn and a third is sent, just the third's stay" {
  with_server(() => {
    connect(["other"])
    for reel in ["r", "s"] {
      _ = send("ann", "RUN {reel} x 2\n1 50\n2 50\n")
      for image in ["1", "2"] {
        request = "IMAGE {reel} x {image} {image} 1 {checksum_of(image)}\n{image}"
        expect send("ann", request) == "OK saved"
      }
    }

    _ = list_run("bob", "y", "a")
    replies = simulate(
      only: [],
      () => tasks.all(
        () => send("ann", "WITHDRAW r x\n"),
        () => send("other", "WITHDRAW s x\n"),
        () => send_image("bob", "y 1 a", "2"),
      ),
    )

    expect replies == ("OK", "OK", "OK saved")
    expect files() == ["2"]
  })
}

test "a fetch that meets its frame's removal gets the image or is told that it's missing" {
  with_server(() => {
    add_five_images()
    request = each("WITHDRAW r x\n", "AMEND r x 2 4 0\n")
    since = checkpoint()
    (_, reply) = simulate(only: [], () => {
      tasks.all(() => send("ann", request), () => send("bob", "FETCH r x 3\n"))
    })

    expect reply == fetch_reply("x3") or reply == "ERR missing"
    expect since.log_lines() == [] and not files().has("x3")
  })
}

test "whatever fails, a run that stays has its files" {
  with_server(() => {
    list_runs(["12", "a"])
    send_all_images("x", "12")
    expect send_image("ann", "y 1 a", "x1") == "OK saved"
    since = checkpoint()
    reply = simulate(() => send("ann", "WITHDRAW r x\n"))
    was_logged = since.was_logged("can't delete") or since.was_logged("may come back")

    restart()
    expect send("bob", "FETCH r y 1\n") == fetch_reply("x1")
    fetched = send("bob", "FETCH r x 2\n")
    expect fetched == "ERR missing" or (fetched == fetch_reply("x2") and reply != "OK")
    if reply == "OK" and not was_logged { expect files() == ["x1"] }
  })
}

test "an image that's still arriving when its run is withdrawn leaves no file" {
  with_server(() => {
    list_runs(["12345"])
    connect(["image"])
    expect send("image", image_line("x 3 3", "x3") + "x") == ""
    expect send("ann", "WITHDRAW r x\n") == "OK"
    expect send("image", "3") == "ERR missing"
    expect files() == []
  })
}

test "an image that's being written when its frame is taken out leaves no file" {
  with_server(() => {
    list_runs(["12345"])
    connect(["image"])
    set_disk_fault(:slow(1s))
    begin("ann", each("WITHDRAW r x\n", "AMEND r x 2 4 0\n"))
    expect send_image("image", "x 3 3", "x3") == "ERR missing"
    expect scenarios.count_writes_containing("x3") > 0
    set_disk_fault(:ok)
    restart()
    expect files() == []
  })
}

test "an image that's outdone while it's being written leaves no file, unless it's the same one" {
  with_server(() => {
    _ = list_run("ann", "dull", "abc", 10)
    _ = list_run("bob", "sharp", "abc", 90)
    dull = each("dull", "sharp")
    set_disk_fault(:slow(1s))
    begin("bob", image_line("sharp 1 a", "sharp") + "sharp")
    expect send_image("ann", "dull 1 a", dull) == "OK unneeded"
    expect send("bob", "") == "OK saved"
    expect files() == ["sharp"]
  })
}

test "an image whose record may have been saved keeps its file" {
  with_server(() => {
    list_runs(["1"])
    scenarios.main_host().edit_disk(disk => { disk.false_sync_failures = 1 })
    set_disk_fault(:error_after(2))  // The file and its name are synced, and then the record fails.
    expect send_image("ann", "x 1 1", "x1") == "ERR down"
    expect files() == ["x1"]
    set_disk_fault(:ok)
    restart()
    expect send("bob", "FETCH r x 1\n") == fetch_reply("x1")
  })
}
