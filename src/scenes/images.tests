// Which images are wanted and used, and fetching them.
import tasks
import server/scenarios { set_disk_fault }
import ./steps {
  add_first_run, fetch_reply, image_line, list_run, path_of, reconnect, reel_lines, restart, send,
  send_image, with_server,
}

with scenarios

test "only new or sharper frames are requested" {
  with_server(() => {
    add_first_run()
    expect send("ann", "WANT r one\n") == "OK 0"
    expect send("bob", "RUN r two 6\nblank\nd 1\nc 49\nblank\nb 50\na 51\n") == "OK 2\n2\n6"
    expect send_image("bob", "two 5 b", "no sharper") == "OK unneeded"
    expect send_image("bob", "two 6 a", "sharper") == "OK saved"
    expect send_image("bob", "two 6 a", "sharper") == "OK unneeded"
    expect reel_lines("IMAGE") == ["1 a two 6 51", "2 b one 2 50", "4 c one 4 50"]
    expect reel_lines("MISSING") == ["5 d"]
  })
}

test "a sharper frame that's only listed doesn't stop a duller one from being requested" {
  with_server(() => {
    _ = list_run("ann", "one", "abc", 90)
    expect list_run("bob", "two", "abc", 10) == "OK 3\n1\n2\n3"
  })
}

test "an image that's damaged or cut short isn't used, and is still wanted" {
  with_server(() => {
    add_first_run()
    _ = list_run("bob", "two", "ab_c", 90)
    expect send("bob", image_line("two 1 a", "sharper") + "sharpex") == "ERR checksum"
    expect send("bob", image_line("two 1 a", "sharper") + "sharpe") == ""
    reconnect("bob")
    expect reel_lines("IMAGE")[0] == "1 a one 1 50"
    expect send("bob", "WANT r two\n") == "OK 3\n1\n2\n4"
  })
}

test "an image for the wrong frame is refused, and the connection carries on" {
  with_server(() => {
    _ = list_run("ann", "one", "ab_c")
    expect send_image("bob", "one 1 a", "x") == "ERR not_yours"
    expect send_image("ann", "one 2 a", "x") == "ERR signature"
    expect send_image("ann", "one 3 0", "x") == "ERR signature"
    expect send_image("ann", "one 5 a", "x") == "ERR missing"
    expect send_image("ann", "two 1 a", "x") == "ERR missing"
    expect send("ann", "WANT r two\n") == "ERR missing"
    expect reel_lines("IMAGE") == []
  })
}

test "when a join is undone, each run gets its own images back" {
  with_server(() => {
    add_first_run()
    _ = list_run("bob", "two", "ab_cd", 90)
    expect send_image("bob", "two 1 a", "sharper") == "OK saved"
    _ = list_run("bob", "three", "ab_ce", 1)
    expect reel_lines("IMAGE") == ["1 a one 1 50", "2 b one 2 50", "4 c one 4 50", "1 a two 1 90"]
    expect send("bob", "WANT r two\n") == "OK 3\n2\n4\n5"
  })
}

test "when two images of one position arrive at once, the sharper is used" {
  with_server(() => {
    _ = list_run("ann", "one", "abc", 10)
    _ = list_run("bob", "two", "cba", 90)
    simulate(only: [], () => {
      _ = tasks.all(
        () => send_image("ann", "one 1 a", "dull"),
        () => send_image("bob", "two 3 a", "sharp"),
      )
    })

    expect reel_lines("IMAGE") == ["1 a two 3 90"]
  })
}

test "an image that can't be saved is still wanted" {
  with_server(() => {
    _ = list_run("ann", "one", "a")
    set_disk_fault(each(:full, :error))
    expect send_image("ann", "one 1 a", "x") == "ERR down"
    expect send("bob", "WANT r one\n") == "OK 1\n1"
  })
}

// ## Fetching

test "any volunteer can fetch an image, exactly as it was sent" {
  with_server(() => {
    _ = list_run("ann", "one", "ab")
    image = "line\r\nREEL r\n\0end"
    expect send_image("ann", "one 1 a", image) == "OK saved"
    expect send("bob", "FETCH r one 1\n") == fetch_reply(image)
    expect send("bob", "FETCH r one 2\n") == "ERR missing"
  })
}

test "an image whose file has been damaged isn't sent" {
  with_server(() => {
    _ = list_run("ann", "one", "a")
    expect send_image("ann", "one 1 a", "image") == "OK saved"
    path = path_of("image")
    if each(true, false) {
      scenarios.remove_file(path)
    } else {
      scenarios.write_file(path, each("imagf", "imag", "images"))
    }

    expect send("bob", "FETCH r one 1\n") == "ERR damaged"
  })
}

// This runs many times, each with a different crash, power loss or disk fault in `simulate`.
test "whatever fails, an image is whole or still wanted, and a confirmed one is kept" {
  with_server(() => {
    _ = list_run("ann", "one", "a")
    reply = simulate(() => send_image("ann", "one 1 a", "image"))

    restart()
    after = (send("bob", "FETCH r one 1\n"), send("bob", "WANT r one\n"))
    was_saved = after == (fetch_reply("image"), "OK 0")
    was_dropped = after == ("ERR missing", "OK 1\n1")
    expect was_saved or (was_dropped and reply != "OK saved")
  })
}
