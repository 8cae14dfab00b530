// The steps that the scenes share. A scene runs the real main on a simulated network, disk and
// clock. Unless a step says otherwise, it's about the reel "r", which Ann writes and Bob reads.
import codec
import sha256
import server/scenarios { close, power_loss, start, write_bytes }
import ../main

// ## The server and its connections

const tokens = "TOKENS=ann:token-of-volunteer-ann,bob:token-of-volunteer-bob"

// Runs `scenario` with two volunteers signed in, each on a connection that has their name.
pub fn with_server(scenario: fn()) {
  scenarios.run(main.main, settings: ["--listen", "127.0.0.1:8090", tokens], () => {
    for volunteer in ["ann", "bob"] { sign_in(volunteer) }
    scenario()
  })
}

// Cuts the power, and starts the server again.
pub fn restart() {
  power_loss()
  start([])
  for volunteer in ["ann", "bob"] { reconnect(volunteer) }
}

pub fn reconnect(volunteer: Str) {
  close(volunteer)
  sign_in(volunteer)
}

fn sign_in(volunteer: Str) {
  expect send(volunteer, "HELLO token-of-volunteer-{volunteer}\n") == "OK {volunteer}"
}

// Signs Ann in on more connections.
pub fn connect(connections: [Str]) {
  for connection in connections {
    expect send(connection, "HELLO token-of-volunteer-ann\n") == "OK ann"
  }
}

// Sends text on the named connection, which stays open. Returns the reply, which is empty if there
// wasn't one.
pub fn send(connection: Str, text: Str) -> Text {
  write_bytes(connection, text, 10s).bytes().utf8_lossy().trim_end()
}

// Sends text, and doesn't wait for the server to carry it out.
pub fn begin(connection: Str, text: Str) { expect write_bytes(connection, text, 1ms).bytes() == "" }

// ## Runs

// Each character of `film` is a frame's signature, or _ for a blank.
pub fn frame_lines(film: Str, sharpness: Int = 50) -> Text {
  film.char_list().map(c => if c == '_' { "blank\n" } else { "{c} {sharpness}\n" }).join("")
}

pub fn list_run(connection: Str, run: Str, film: Str, sharpness: Int = 50) -> Text {
  send(connection, "RUN r {run} {film.size}\n{frame_lines(film, sharpness)}")
}

// Ann sends these runs, which are named x, y and z.
pub fn list_runs(runs: [Str]) {
  for i, run in runs {
    expect list_run("ann", "xyz"[i..i + 1], run).starts_with("OK")
  }
}

// `between` is the run's name, and the left and right frames.
pub fn amend(between: Str, film: Str, sharpness: Int = 50) -> Text {
  send("ann", "AMEND r {between} {film.size}\n{frame_lines(film, sharpness)}")
}

// ## Images

pub fn checksum_of(image: Str) -> Text { codec.hex(sha256.sha256(image)) }

// `frame` is the run's name, the frame's number and its signature.
pub fn image_line(frame: Str, image: Str) -> Text {
  "IMAGE r {frame} {image.size} {checksum_of(image)}\n"
}

pub fn send_image(connection: Str, frame: Str, image: Str) -> Text {
  send(connection, image_line(frame, image) + image)
}

// Sends an image for each frame of a run that hasn't been amended. That of x's frame 3 is "x3".
pub fn send_all_images(run: Str, film: Str) {
  for i, c in film.char_list() {
    expect send_image("ann", "{run} {i + 1} {c}", "{run}{i + 1}") == "OK saved"
  }
}

// The images that `send_all_images` sends for these frames.
pub fn images_of(run: Str, numbers: [Int]) -> List<Text> { numbers.map(number => "{run}{number}") }

pub fn fetch_reply(image: Str) -> Text { "OK {image.size} {checksum_of(image)}\n{image}" }

// ## Listings

pub fn listing<T: Shown>(lines: [T]) -> Text {
  "OK {lines.size}{lines.map(line => "\n{line}").join("")}"
}

// The lines of the reel "r" that begin with `word`, without that word.
pub fn reel_lines(word: Str) -> List<Text> {
  send("bob", "REEL r\n").lines().filter_map(line => copy try line.strip_prefix("{word} "))
}

// The frames of each stretch that REEL lists.
pub fn stretch_films() -> List<Text> {
  var stretches = List<Text>()
  for line in send("bob", "REEL r\n").lines() {
    match line.words().list() {
      ["STRETCH", ..] => stretches.push("")
      ["MISSING" | "IMAGE", _, mark, ..] => stretches[stretches.size - 1].add(mark)
      ["BLANK", _] => stretches[stretches.size - 1].add("_")
      else => {}
    }
  }

  stretches
}

pub fn gaps() -> Text { send("bob", "GAPS r\n") }

pub fn slips(run: Str) -> Text { send("bob", "SLIPS r {run}\n") }

// ## The disk

pub fn path_of(image: Str) -> Text { "data/images/{checksum_of(image)}" }

// What each file in the images folder holds, in sorted order.
pub fn files() -> List<Text> {
  scenarios.main_host().edit_disk(disk => {
    disk.files
      .filter_map((path, bytes) => {
        if path.contains("data/images/") { bytes.utf8_lossy() } else { none }
      })
      .sorted()
  })
}

pub fn set_free_bytes(count: Int) {
  scenarios.main_host().edit_disk(disk => { disk.free_bytes = count })
}

// ## Reels to start from

// Ann scans a, b and c at sharpness 50, and sends the images.
pub fn add_first_run() {
  expect list_run("ann", "one", "ab_c") == "OK 3\n1\n2\n4"
  for frame in ["1 a", "2 b", "4 c"] {
    expect send_image("ann", "one {frame}", frame) == "OK saved"
  }
}

// Ann sends the run x, which is 12345, and its images.
pub fn add_five_images() {
  list_runs(["12345"])
  send_all_images("x", "12345")
  expect files() == images_of("x", [1, 2, 3, 4, 5])
}
