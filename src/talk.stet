// Handles one connection: it reads each request, has it carried out, and sends the reply.
import codec
import error
import io
import net
import server/auth_throttle
import server/config
import server/listener { Connection }
import ./commands { Paths }
import ./frames { Frame }
import ./image_files
import ./protocol { FrameCount, Report, Request }
import ./rejection { Rejection }
import ./report_memory
import ./runs { Amendment, Run }
import ./state { Offer }

const max_line_size = 512

pub const options: listener.Options = listener.Options {
  idle_timeout: 5m,
  read_timeout: 1m,
  request_read_timeout: 30m,
  shutdown_timeout: 10s,
  memory_per_connection: 512 << 10,
}

pub fn handle_connection(edit connection: Connection, tokens: config.Tokens, paths: Paths) {
  // Each request is carried out as it was parsed, for the volunteer whose token was checked.
  claim before respond(_, volunteer, _, request) {
    auth_throttle.verify_token_text(_, _, _) returned :valid(volunteer)
      and last protocol.parse_request(_) returned some(parsed)
      and parsed == request
  }

  volunteer = match sign_in(edit connection, tokens) {
    :valid(name) => name
    :invalid => return connection.send("ERR token\n")
    :try_later => return connection.send("ERR down\n")
  }

  connection.send("OK {volunteer}\n")
  loop {
    connection.mark_idle()  // A shutdown doesn't wait for a connection that is between requests.
    respond(edit connection, volunteer, paths, read_request(edit connection)) catch e {
      match e {
        listener.EndReason(reason) => fail reason
        // Nothing says where a malformed request ends, so what follows it mustn't run as commands.
        Rejection(:bad) => return connection.send("ERR bad\n")
        Rejection(reason) => connection.send("ERR {reason.name}\n")
        error.Error(_) | io.Error(_) => {
          Log.line("can't carry out a request: {e}")
          return connection.send("ERR down\n")
        }
      }
    }
  }
}

// The listener calls this whenever a connection ends, unless handle_connection returned normally.
pub fn send_goodbye(socket: net.Conn, reason: listener.EndReason) {
  match reason {
    :too_long => _ = Net.write(socket, "ERR bad\n")
    :full => _ = Net.write(socket, "ERR down\n")
    :draining | :idle | :stopped(_) | :closed | :aborted => {}
  }
}

fn sign_in(edit connection: Connection, tokens: config.Tokens) -> auth_throttle.Outcome<Text> {
  connection.mark_idle()
  token = protocol.parse_hello(connection.read_line(max_line_size)) else return :invalid
  auth_throttle.verify_token_text(connection.socket, token, tokens)
}

fn read_request(edit connection: Connection) -> Request {
  protocol.parse_request(connection.read_line(max_line_size)) else fail Rejection.bad
}

fn read_frames(edit connection: Connection, count: FrameCount) -> List<Frame> {
  var frames = List<Frame>()
  for _ in 0..count {
    frames.push(protocol.parse_frame(connection.read_line(max_line_size)) else fail Rejection.bad)
  }

  frames
}

fn respond(edit connection: Connection, volunteer: Str, paths: Paths, request: Request) {
  // Each command gets what the request named.
  claim before commands.add_run(_, reel, name, run) {
    request is :run(r, n, _)
      and (reel, name) == (r, n)
      and run.volunteer == volunteer
      and last read_frames(_, _) returned frames
      and frames == run.frames
  }

  claim before commands.amend_run(_, who, reel, run, _, amendment) {
    request is :amend(r, n, left, right, _)
      and who == volunteer
      and (reel, run) == (r, n)
      and last read_frames(_, _) returned frames
      and amendment == Amendment { left, right, frames }
  }

  claim before commands.list_wanted(reel, run) {
    request is :want(r, n) | :run(r, n, _) | :amend(r, n, _, _, _) and (reel, run) == (r, n)
  }

  claim before commands.withdraw_run(_, who, reel, run) {
    who == volunteer and request == :withdraw(reel, run)
  }

  claim before commands.list_reel(reel) { request == :report(:reel(reel)) }
  claim before commands.list_gaps(reel) { request == :report(:gaps(reel)) }
  claim before commands.list_slips(reel, run) { request == :report(:slips(reel, run)) }
  claim before commands.list_frames(reel, run) { request == :report(:frames(reel, run)) }
  claim before commands.add_image(_, offer, image, checksum) {
    request is :image(reel, run, number, signature, size, sum)
      and offer == Offer { volunteer, reel, run, serial: offer.serial, number, signature }
      and checksum == sum
      and image.size == size
  }

  // **Rule 14.** An IMAGE or AMEND is for the run that had the name before the rest of it was read.
  claim before commands.serial(_, _) {
    read_frames never called and Connection.read_exact never called
  }

  claim before commands.amend_run(_, _, reel, run, serial, _) {
    commands.serial(reel, run) returned (serial)
  }

  claim before commands.add_image(_, offer, _, _) {
    commands.serial(offer.reel, offer.run) returned (offer.serial)
  }

  // What's sent is the command's own answer, and a change is only confirmed once it has been made.
  claim before send_listing(_, lines) {
    match request {
      :run(_, _, _) => commands.add_run returned _ and commands.list_wanted returned (lines)
      :amend(_, _, _, _, _) =>
        commands.amend_run returned _ and commands.list_wanted returned (lines)
      :want(_, _) => commands.list_wanted returned (lines)
      :report(:reel(_)) => commands.list_reel returned (lines)
      :report(:slips(_, _)) => commands.list_slips returned (lines)
      :report(:frames(_, _)) => commands.list_frames returned (lines)
      else => commands.list_gaps returned (lines)
    }
  }

  claim before Connection.send(_, reply) {
    if request is :image(_, _, _, _, _, _) {
      last commands.add_image(_, _, _, _) returned is_saved
        and reply == if is_saved { "OK saved\n" } else { "OK unneeded\n" }
    }
  }

  // FETCH only sends bytes that match the checksum which was recorded for that frame.
  claim before Connection.send(_, reply) {
    if request is :fetch(reel, run, number) {
      last commands.find_image(reel, run, number) returned file
        and last image_files.load(_, file) returned image
        and match Connection.send.calls.size {
          0 => reply == "OK {file.size} {codec.hex(file.checksum)}\n"
          1 => reply == image
          else => false
        }
    }
  }

  claim if succeeds and request is :fetch(_, _, _) { Connection.send.calls.size == 2 }

  match request {
    :run(reel, name, frame_count) => {
      run = Run { volunteer, frames: read_frames(edit connection, frame_count) }
      commands.add_run(paths, reel, name, run)
      send_listing(edit connection, commands.list_wanted(reel, name))
    }
    :amend(reel, run, left, right, frame_count) => {
      serial = commands.serial(reel, run)
      amendment = Amendment { left, right, frames: read_frames(edit connection, frame_count) }
      commands.amend_run(paths, volunteer, reel, run, serial, amendment)
      send_listing(edit connection, commands.list_wanted(reel, run))
    }
    :withdraw(reel, run) => {
      commands.withdraw_run(paths, volunteer, reel, run)
      connection.send("OK\n")
    }
    :want(reel, run) => send_listing(edit connection, commands.list_wanted(reel, run))
    :image(reel, run, number, signature, size, checksum) => {
      serial = commands.serial(reel, run)
      image = connection.read_exact(size)
      offer = Offer { volunteer, reel, run, serial, number, signature }
      was_needed = commands.add_image(paths, offer, image, checksum)
      connection.send(if was_needed { "OK saved\n" } else { "OK unneeded\n" })
    }
    :report(report) => answer_report(edit connection, report)
    :fetch(reel, run, number) => {
      file = commands.find_image(reel, run, number)

      // A request that uses all that it reserved can be stopped at the memory limit, with no reply.
      // So this leaves room to spare, and doesn't copy the image to put the first line before it.
      connection.reserve_memory(2 * file.size)
      image = commands.load_image(paths.images, reel, run, number, file)
      connection.send("OK {file.size} {codec.hex(file.checksum)}\n")
      connection.send(image)
    }
  }
}

fn answer_report(edit connection: Connection, report: Report) {
  // Once the store has filled the memory, no wait would free any, so the report is just tried.
  bytes = report_memory.bytes_for(report)
  if config.has_memory_for_growth() { connection.reserve_memory(bytes) }

  lines = match report {
    :reel(reel) => commands.list_reel(reel)
    :gaps(reel) => commands.list_gaps(reel)
    :slips(reel, run) => commands.list_slips(reel, run)
    :frames(reel, run) => commands.list_frames(reel, run)
  }

  send_listing(edit connection, lines)
}

fn send_listing(edit connection: Connection, lines: [Text]) {
  var reply = "OK {lines.size}\n"
  for line in lines { reply.add("{line}\n") }
  connection.send(reply)
}
