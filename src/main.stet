// MAIL_TOKENS=NAME:TOKEN,… PEER_TOKEN=TOKEN mailbox --listen HOST:PORT [OPTIONS]
//
// One office's replica of a shared mailbox. README.md describes the protocol.
import cli
import net
import settings
import system
import tasks
import server/listener
import server/saved_state
import server/saved_state_disk
import ./mail { Floor }
import ./office { Office }
import ./peer
import ./saving
import ./state { database, store_options }
import ./talk

data Options is cli.Cli {
  listen: net.Address,   // where mail programs and the other office connect
  peer: settings.Peer?,  // the other office, if this one is to call it
  pause: Pause = 30s,    // how long to wait between calls
  numbers_from: Floor?,  // after a restore, a number above all that this office has given out
}

type Pause = Duration where it > 0s, "must be more than 0"

fn serve(options: Options, office: Office) {
  saving.change((state, tx) => {
    tx.allow_when_full()  // Otherwise it couldn't start, so nobody could make room.
    state.start(office.run)
    if options.numbers_from is some(floor) { state.raise_floor(floor) }
  })

  address = options.listen
  has_listened = listener.serve(
    address.host,
    address.port,
    talk.options,
    port => Console.line("listening on {address.line_with_port(port)}"),
    connection => talk.handle_connection(edit connection, office),
    talk.send_goodbye,
    background: () => peer.keep_calling(office, options.pause),
  )
  if not has_listened { tasks.quit(1) }
}

fn main() {
  system.private_file_modes()  // so that this machine's other users can't read the mail
  options = cli.read<Options>("mailbox")
  office = Office.from_env(options.peer)
  with saved_state.Store = saved_state_disk.open(database, store_options) {
    database.upkeep().run(() => serve(options, office))
  }
}
