// TOKENS=NAME:TOKEN,… microfilm --listen HOST:PORT [--data DIR]
//
// Assembles microfilm reels from volunteers' scanning runs. README.md describes the protocol.
import cli
import io
import net
import system
import tasks
import server/config
import server/listener
import server/saved_state
import server/slots
import ./commands { Paths }
import ./deletion
import ./image_files
import ./locks
import ./room
import ./state { database }
import ./talk

// Each command is only called for its own request, by a function whose claims say what it gets.
claim never uses commands.add_run except [talk.answer_run]
claim never uses commands.amend_run except [talk.answer_amend]
claim never uses commands.withdraw_run except [talk.answer_withdraw]
claim never uses commands.add_image except [talk.answer_image]
claim never uses commands.serial except [talk.answer_amend, talk.answer_image]
claim never uses commands.list_wanted except [talk.answer_want]
claim never uses commands.list_reel except [talk.answer_report]
claim never uses commands.list_gaps except [talk.answer_report]
claim never uses commands.list_slips except [talk.answer_report]
claim never uses commands.list_frames except [talk.answer_report]
claim never uses talk.send_listing except [talk.answer_want, talk.answer_report]

// A change to a reel's runs is only planned, assembled and saved once it has waited for its turn.
claim before state.State.plan_run inside slots.run_when_free { true }
claim before state.State.plan_amendment inside slots.run_when_free { true }
claim before state.State.plan_withdrawal inside slots.run_when_free { true }
claim before state.Plan.assembled inside slots.run_when_free { true }
claim before state.State.apply inside slots.run_when_free { true }

// There's one way to delete an image file.
claim never uses image_files.remove except [deletion.delete_if_unneeded]

// An image is only saved, recorded, loaded or deleted under a file's lock. Each needs two claims:
// that the lock is a file's, since the reserve's is a slot too, and that its slot has been taken.
// They don't say which file's lock it is, or whether it's held alone.
claim before image_files.save inside locks.with_file { true }
claim before image_files.save inside slots.run_when_free_by_size { true }

claim before state.State.add_image inside locks.with_file { true }
claim before state.State.add_image inside slots.run_when_free_by_size { true }

claim before image_files.load inside locks.with_file { true }
claim before image_files.load inside slots.run_when_free_by_size { true }

claim before image_files.remove inside locks.with_file { true }
claim before image_files.remove inside slots.run_when_free_by_size { true }

data Options is cli.Cli {
  listen: net.Address,  // where volunteers connect
  data: cli.File?,      // the folder that holds the reels (data by default)
}

fn serve(address: net.Address, tokens: config.Tokens, paths: Paths) {
  has_listened = listener.serve(
    address.host,
    address.port,
    talk.options,
    port => Console.line("listening on {address.line_with_port(port)}"),
    connection => talk.handle_connection(edit connection, tokens, paths),
    talk.send_goodbye,
  )
  if not has_listened { tasks.quit(1) }
}

// The exit code is 2 for a bad setting, 3 if the data is in use, 4 if it's damaged, and 1 for any
// other failure.
fn main() {
  system.private_file_modes()  // so that this machine's other users can't read what it saves
  options = cli.read<Options>("microfilm")
  tokens = config.tokens_from_env("TOKENS")
  data: Path = options.data?.path() else "data"
  with saved_state.Store = database.open_in(data) {
    paths = Paths { images: "{data}/images", reserve: "{data}/reserve" }
    io.make_folders(paths.images)
    room.refit(paths.reserve)
    database.upkeep().run(() => serve(options.listen, tokens, paths))
  }
}
