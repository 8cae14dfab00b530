// Handles one connection: it reads each request, has it carried out, and sends the reply.
import codec
import error
import io
import net
import server/auth_throttle
import server/config
import server/listener { Connection }
import ./commands { Paths }
import ./frames { Frame, FrameNumber }
import ./image_files
import ./limits { Name }
import ./protocol { FrameCount, ImageLine, Report, Request, RunSize }
import ./rejection { Rejection }
import ./report_memory
import ./runs { Amendment, Run }
import ./state { Offer }

const max_line_size = 512

pub const options: listener.Options = listener.Options {
  idle_timeout: 5m,
  read_timeout: 1m,
  request_read_timeout: 30m,
  shutdown_timeout: 10s,
  memory_per_connection: 512 << 10,
}

pub fn handle_connection(edit connection: Connection, tokens: config.Tokens, paths: Paths) {
  // Each request is carried out as it was parsed, for the volunteer whose token was checked.
  claim before respond(_, volunteer, _, request) {
    auth_throttle.verify_token_text(_, _, _) returned :valid(volunteer)
      and last protocol.parse_request(_) returned some(parsed)
      and parsed == request
  }

  volunteer = match sign_in(edit connection, tokens) {
    :valid(name) => name
    :invalid => return connection.send("ERR token\n")
    :try_later => return connection.send("ERR down\n")
  }

  connection.send("OK {volunteer}\n")
  loop {
    connection.mark_idle()  // A shutdown doesn't wait for a connection that is between requests.
    respond(edit connection, volunteer, paths, read_request(edit connection)) catch e {
      match e {
        listener.EndReason(reason) => fail reason
        // Nothing says where a malformed request ends, so what follows it mustn't run as commands.
        Rejection(:bad) => return connection.send("ERR bad\n")
        Rejection(reason) => connection.send("ERR {reason.name}\n")
        error.Error(_) | io.Error(_) => {
          Log.line("can't carry out a request: {e}")
          return connection.send("ERR down\n")
        }
      }
    }
  }
}

// The listener calls this whenever a connection ends, unless handle_connection returned normally.
pub fn send_goodbye(socket: net.Conn, reason: listener.EndReason) {
  match reason {
    :too_long => _ = Net.write(socket, "ERR bad\n")
    :full => _ = Net.write(socket, "ERR down\n")
    :draining | :idle | :stopped(_) | :closed | :aborted => {}
  }
}

fn sign_in(edit connection: Connection, tokens: config.Tokens) -> auth_throttle.Outcome<Text> {
  connection.mark_idle()
  token = protocol.parse_hello(connection.read_line(max_line_size)) else return :invalid
  auth_throttle.verify_token_text(connection.socket, token, tokens)
}

fn read_request(edit connection: Connection) -> Request {
  protocol.parse_request(connection.read_line(max_line_size)) else fail Rejection.bad
}

fn respond(edit connection: Connection, volunteer: Str, paths: Paths, request: Request) {
  // Each request goes to its own function, with what it named.
  claim before answer_run(_, who, _, reel, run, count) {
    who == volunteer and request == :run(reel, run, count)
  }

  claim before answer_amend(_, who, _, reel, run, left, right, count) {
    who == volunteer and request == :amend(reel, run, left, right, count)
  }

  claim before answer_withdraw(_, who, _, reel, run) {
    who == volunteer and request == :withdraw(reel, run)
  }

  claim before answer_want(_, reel, run) {
    request is :want(r, n) | :run(r, n, _) | :amend(r, n, _, _, _) and (reel, run) == (r, n)
  }

  claim before answer_image(_, who, _, line) { who == volunteer and request == :image(line) }
  claim before answer_fetch(_, _, reel, run, number) { request == :fetch(reel, run, number) }
  claim before answer_report(_, report) { request == :report(report) }

  // Their claims about what's read and sent cover the whole request.
  claim answer_amend.calls.size + answer_image.calls.size + answer_fetch.calls.size <= 1
  claim if succeeds and request is :fetch(_, _, _) { answer_fetch returned _ }
  claim never uses Net except [
    answer_run,
    answer_amend,
    answer_withdraw,
    answer_image,
    answer_fetch,
    answer_want,
    answer_report,
  ]

  match request {
    :run(reel, run, count) => answer_run(edit connection, volunteer, paths, reel, run, count)
    :amend(reel, run, left, right, count) =>
      answer_amend(edit connection, volunteer, paths, reel, run, left, right, count)
    :withdraw(reel, run) => answer_withdraw(edit connection, volunteer, paths, reel, run)
    :image(line) => answer_image(edit connection, volunteer, paths, line)
    :fetch(reel, run, number) => answer_fetch(edit connection, paths, reel, run, number)
    :want(reel, run) => answer_want(edit connection, reel, run)
    :report(report) => answer_report(edit connection, report)
  }
}

// ## Runs
// Each of these claims that its change is the one that was sent, and is only confirmed once it has
// been made.

fn answer_run(
  edit connection: Connection,
  volunteer: Str,
  paths: Paths,
  reel: Name,
  name: Name,
  frame_count: RunSize,
) {
  claim before commands.add_run(_, r, n, added) {
    (r, n) == (reel, name)
      and added.volunteer == volunteer
      and last read_frames(_, _) returned frames
      and frames == added.frames
  }

  claim before answer_want(_, r, n) { (r, n) == (reel, name) and commands.add_run returned _ }

  run = Run { volunteer, frames: read_frames(edit connection, frame_count) }
  commands.add_run(paths, reel, name, run)
  answer_want(edit connection, reel, name)
}

fn answer_amend(
  edit connection: Connection,
  volunteer: Str,
  paths: Paths,
  reel: Name,
  run: Name,
  left: Size,
  right: Size,
  frame_count: FrameCount,
) {
  claim before commands.amend_run(_, who, r, n, _, made) {
    who == volunteer
      and (r, n) == (reel, run)
      and last read_frames(_, _) returned frames
      and made == Amendment { left, right, frames }
  }

  claim before answer_want(_, r, n) { (r, n) == (reel, run) and commands.amend_run returned _ }

  // **Rule 14.** It's for the run that had the name before the rest of the request was read.
  claim before commands.serial(_, _) { has_read_nothing() }
  claim before commands.amend_run(_, _, _, _, noted, _) {
    commands.serial(reel, run) returned (noted)
  }

  serial = commands.serial(reel, run)
  amendment = Amendment { left, right, frames: read_frames(edit connection, frame_count) }
  commands.amend_run(paths, volunteer, reel, run, serial, amendment)
  answer_want(edit connection, reel, run)
}

// Whether nothing has been read since the request's first line.
spec fn has_read_nothing() -> Bool {
  read_frames never called and Connection.read_exact never called
}

fn read_frames(edit connection: Connection, count: FrameCount) -> List<Frame> {
  var frames = List<Frame>()
  for _ in 0..count {
    frames.push(protocol.parse_frame(connection.read_line(max_line_size)) else fail Rejection.bad)
  }

  frames
}

fn answer_withdraw(
  edit connection: Connection,
  volunteer: Str,
  paths: Paths,
  reel: Name,
  run: Name,
) {
  claim before commands.withdraw_run(_, who, r, n) { who == volunteer and (r, n) == (reel, run) }
  claim before Connection.send(_, reply) { commands.withdraw_run returned _ and reply == "OK\n" }

  commands.withdraw_run(paths, volunteer, reel, run)
  connection.send("OK\n")
}

// ## Images

fn answer_image(edit connection: Connection, volunteer: Str, paths: Paths, line: ImageLine) {
  claim before commands.add_image(_, offered, bytes, sum) {
    offered.volunteer == volunteer
      and (offered.reel, offered.run) == (line.reel, line.run)
      and (offered.number, offered.signature) == (line.number, line.signature)
      and bytes.size == line.size
      and sum == line.checksum
  }

  claim before Connection.send(_, reply) {
    last commands.add_image(_, _, _, _) returned is_saved
      and reply == if is_saved { "OK saved\n" } else { "OK unneeded\n" }
  }

  // **Rule 14.** It's for the run that had the name before the rest of the request was read.
  claim before commands.serial(_, _) { has_read_nothing() }
  claim before commands.add_image(_, offered, _, _) {
    commands.serial(offered.reel, offered.run) returned (offered.serial)
  }

  ImageLine { reel, run, number, signature, size, checksum } = line
  serial = commands.serial(reel, run)
  image = connection.read_exact(size)
  offer = Offer { volunteer, reel, run, serial, number, signature }
  was_saved = commands.add_image(paths, offer, image, checksum)
  connection.send(if was_saved { "OK saved\n" } else { "OK unneeded\n" })
}

fn answer_fetch(
  edit connection: Connection,
  paths: Paths,
  reel: Name,
  run: Name,
  number: FrameNumber,
) {
  // It only sends bytes that match the checksum which was recorded for that frame.
  claim before Connection.send(_, reply) {
    last commands.find_image(reel, run, number) returned found
      and last image_files.load(_, found) returned loaded
      and match Connection.send.calls.size {
        0 => reply == "OK {found.size} {codec.hex(found.checksum)}\n"
        1 => reply == loaded
        else => false
      }
  }

  claim if succeeds { Connection.send.calls.size == 2 }

  file = commands.find_image(reel, run, number)

  // A request that uses all that it reserved can be stopped at the memory limit, with no reply.
  // So this leaves room to spare, and doesn't copy the image to put the first line before it.
  connection.reserve_memory(2 * file.size)
  image = commands.load_image(paths.images, reel, run, number, file)
  connection.send("OK {file.size} {codec.hex(file.checksum)}\n")
  connection.send(image)
}

// ## Listings
// Each of these claims that what's sent is the answer of the command that was asked for.

fn answer_want(edit connection: Connection, reel: Name, run: Name) {
  claim before commands.list_wanted(r, n) { (r, n) == (reel, run) }
  claim before send_listing(_, sent) { commands.list_wanted returned (sent) }

  send_listing(edit connection, commands.list_wanted(reel, run))
}

fn answer_report(edit connection: Connection, report: Report) {
  claim before commands.list_reel(reel) { report == :reel(reel) }
  claim before commands.list_gaps(reel) { report == :gaps(reel) }
  claim before commands.list_slips(reel, run) { report == :slips(reel, run) }
  claim before commands.list_frames(reel, run) { report == :frames(reel, run) }
  claim before send_listing(_, sent) {
    match report {
      :reel(_) => commands.list_reel returned (sent)
      :gaps(_) => commands.list_gaps returned (sent)
      :slips(_, _) => commands.list_slips returned (sent)
      :frames(_, _) => commands.list_frames returned (sent)
    }
  }

  // Once the store has filled the memory, no wait would free any, so the report is just tried.
  bytes = report_memory.bytes_for(report)
  if config.has_memory_for_growth() { connection.reserve_memory(bytes) }

  lines = match report {
    :reel(reel) => commands.list_reel(reel)
    :gaps(reel) => commands.list_gaps(reel)
    :slips(reel, run) => commands.list_slips(reel, run)
    :frames(reel, run) => commands.list_frames(reel, run)
  }

  send_listing(edit connection, lines)
}

fn send_listing(edit connection: Connection, lines: [Text]) {
  var reply = "OK {lines.size}\n"
  for line in lines { reply.add("{line}\n") }
  connection.send(reply)
}
