// Handles one connection. A write gets its reply only once it's safely on disk, and a read sees
// only what's on disk, so no number is seen before it's saved.
import error
import net
import server/listener
import server/saved_state
import server/store
import ./channel { Channel, Refused }
import ./handshake
import ./mail
import ./marks { Mark }
import ./memory
import ./office { Office }
import ./peer
import ./protocol { Request }
import ./rejection { Rejection }
import ./saving
import ./state { database }
import ./wire

const page_size = 1_000
const shutdown_check = 250ms  // A change wakes a waiting connection, but a shutdown doesn't.

pub const options: listener.Options = listener.Options {
  idle_timeout: 5m,
  read_timeout: 1m,
  shutdown_timeout: 4s,
}

pub fn handle_connection(edit connection: listener.Connection, office: Office) {
  // The mail isn't read or changed until a token has been accepted, and then only in its role.
  claim never uses saved_state.Store except [serve_mail_program, serve_peer]
  claim before serve_mail_program(_, _) { Office.log_in returned _ }
  claim before serve_peer(_, _) { handshake.admit_caller returned _ }

  connection.mark_idle()
  line = connection.read_line(protocol.max_line_size)
  if protocol.parse_login(line) is some(token) {
    office.log_in(connection.socket, token) catch reason {
      return connection.send("ERR {reason.name}\n")
    }

    connection.send("OK\n")
    serve_mail_program(edit connection, office)
  } else if wire.parse(line) is some(:exchange(caller)) {
    handshake.admit_caller(edit connection, office, caller) catch Rejection(reason) {
      return connection.send("ERR {reason.name}\n")
    }

    serve_peer(edit connection, office)
  } else {
    connection.send("ERR denied\n")
  }
}

// The connection ends after one exchange.
fn serve_peer(edit connection: listener.Connection, office: Office) {
  var channel = Channel(edit connection)
  peer.answer_call(edit channel, office) catch e {
    match e {
      Rejection(reason) => channel.send(:error(reason.name))
      Refused(refusal) => Log.line("the peer gave up its call: {refusal.reason}")
      error.Error(failure) => {
        log_store_failure(failure)
        channel.send(:error("down"))
      }
      listener.EndReason(reason) => fail reason
    }
  }

  channel.flush()
  connection.mark_idle()  // A shutdown doesn't wait for the peer to hang up.
  channel.hang_up()
}

fn log_store_failure(failure: error.Error) { Log.line("the store failed: {failure}") }

fn serve_mail_program(edit connection: listener.Connection, office: Office) {
  loop {
    connection.mark_idle()  // A shutdown doesn't wait for a connection that is between requests.
    line = connection.read_line(protocol.max_line_size)

    // A bad line closes the connection, since a message's bytes may follow it.
    request = protocol.parse(line) else return connection.send("ERR bad\n")
    memory.wait_before_request(edit connection)
    respond(edit connection, office, request) catch e {
      match e {
        Rejection(reason) => connection.send("ERR {reason.name}\n")
        error.Error(failure) => {
          log_store_failure(failure)
          connection.send("ERR down\n")

          // Damage is met before anything is saved, so the requests that follow are safe to run.
          if failure.cause is not :damaged { return }
        }
        listener.EndReason(reason) => fail reason
      }
    }
  }
}

fn respond(edit connection: listener.Connection, office: Office, request: Request) {
  match request {
    :folders => {
      memory.reserve_for_reply(edit connection, memory.for_folders(database.state().folder_count()))
      folders = database.state().list_folders()
      connection.send(
        protocol.listing(folders.map(((name, next, count)) => "{name} {count} {next}"))
      )
    }
    :list(folder, first) => {
      page = database.state().list(folder, first, page_size)
      connection.send(protocol.listing(page.map(((id, message)) => protocol.describe(id, message))))
    }
    :fetch(target) => {
      id = database.state().id_at(target)
      memory.reserve_for_reply(edit connection, memory.for_saved_body(id))
      body = store.read_state(database.state(), state => state.fetch(target))
      connection.send(concat(["OK {body.size}\n", body]))
    }
    :deliver(folder, size) => {
      memory.wait_before_delivery(edit connection, memory.for_body(size))
      body = mail.Body(connection.read_exact(size))
      slot = saving.change((state, _) => {
        taken = state.deliver(folder, body)
        _ = state.body(body.id)  // The sender may now drop its copy, so ours mustn't be damaged.
        taken
      })

      connection.send("OK {slot.folder} {slot.number} {body.id}\n")
    }
    :move(target, to) => {
      slot = saving.change((state, _) => state.move(target, to))
      connection.send("OK {slot.folder} {slot.number}\n")
    }
    :set_flag(target, flag, is_on) => {
      saving.change((state, _) => state.set_flag(target, flag, is_on))
      connection.send("OK\n")
    }
    :delete(target) => {
      saving.change((state, tx) => {
        tx.allow_when_full()  // This is how room is made.
        state.delete(target)
      })

      connection.send("OK\n")
    }
    :remove(folder) => {
      saving.change((state, _) => state.remove_folder(office.run, folder))
      connection.send("OK\n")
    }
    :changes(word, wait) => send_changes(edit connection, word, wait)
    :sync => {
      connection.flush()
      steps = peer.call(office)
      connection.send(
        protocol.listing(steps.map(step => wire.Line.renumber(step).encode().trim_end()))
      )
    }
  }
}

fn send_changes(edit connection: listener.Connection, word: Str, wait: Duration?) {
  claim saved_state.Database.change never called

  mark = if word == "0" {
    database.state().first_mark()
  } else {
    marks.parse(word) else fail Rejection.stale
  }

  if wait is some(limit) { wait_for_change(edit connection, mark, limit) }

  // The page is read twice, so as not to hold it while we wait for memory.
  count = database.state().changes(mark, page_size).changes.size
  memory.reserve_for_reply(edit connection, memory.for_changes(count))
  page = database.state().changes(mark, page_size)
  connection.send(protocol.list_changes(page.changes, page.mark))
}

// Returns once something has changed since the mark, the time is up or the server is stopping.
fn wait_for_change(edit connection: listener.Connection, mark: Mark, limit: Duration) {
  deadline = Clock.monotonic() + limit
  connection.flush()
  loop {
    stamp = database.state().next_stamp()
    if not database.state().changes(mark, 1).changes.is_empty() { return }

    news = database.watch(state => state.next_stamp() != stamp)
    while not news.is_due() {
      left = deadline - Clock.monotonic()
      if left <= 0s or listener.is_draining() { return }

      // A program that has closed its sending side may still be reading, so that doesn't end this.
      _ = connection.wait_for(news.key, min(left, shutdown_check), () => news.is_due())
    }
  }
}

pub fn send_goodbye(socket: net.Conn, reason: listener.EndReason) {
  match reason {
    :full => _ = Net.write(socket, "ERR busy\n")
    :too_long => _ = Net.write(socket, "ERR bad\n")
    :draining | :idle | :stopped(_) | :closed | :aborted => {}
  }
}
