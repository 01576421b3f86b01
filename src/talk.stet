// Handles one connection. A write gets its reply only once it's safely on disk, and a read sees
// only what's on disk, so no number is seen before it's saved.
import error
import net
import server/listener
import server/saved_state
import server/store
import ./channel { Channel, Refused }
import ./handshake
import ./mail { Body, Folder, MessageSize, Target }
import ./marks { Mark }
import ./memory
import ./office { Office }
import ./peer
import ./protocol { Request }
import ./rejection { Rejection }
import ./replies { Reply }
import ./saving
import ./state { database }
import ./wire

const page_size = 1_000
const shutdown_check = 250ms  // A change wakes a waiting connection, but a shutdown doesn't.

pub const options: listener.Options = listener.Options {
  idle_timeout: 5m,
  read_timeout: 1m,
  shutdown_timeout: 4s,
}

pub fn handle_connection(edit connection: listener.Connection, office: Office) {
  // The mail isn't read or changed until a token has been accepted, and then only in its role.
  claim never uses saved_state.Store except [serve_mail_program, serve_peer]
  claim before serve_mail_program(_, _) { Office.log_in returned _ }
  claim before serve_peer(_, _) { handshake.admit_caller returned _ }

  connection.mark_idle()
  line = connection.read_line(protocol.max_line_size)
  if protocol.parse_login(line) is some(token) {
    office.log_in(connection.socket, token) catch reason {
      return send(edit connection, :rejected(reason))
    }

    send(edit connection, :done)
    serve_mail_program(edit connection, office)
  } else if wire.parse(line) is some(:exchange(caller)) {
    handshake.admit_caller(edit connection, office, caller) catch Rejection(reason) {
      return send(edit connection, :rejected(reason))
    }

    serve_peer(edit connection, office)
  } else {
    send(edit connection, :rejected(:denied))
  }
}

fn send(edit connection: listener.Connection, reply: Reply) { connection.send(reply.encode()) }

// The connection ends after one exchange.
fn serve_peer(edit connection: listener.Connection, office: Office) {
  var channel = Channel(edit connection)
  peer.answer_call(edit channel, office) catch e {
    match e {
      Rejection(reason) => channel.send(:error(reason.name))
      Refused(refusal) => Log.line("the peer gave up its call: {refusal.reason}")
      error.Error(failure) => {
        log_store_failure(failure)
        channel.send(:error(Rejection.down.name))
      }
      listener.EndReason(reason) => fail reason
    }
  }

  channel.flush()
  connection.mark_idle()  // A shutdown doesn't wait for the peer to hang up.
  channel.hang_up()
}

fn log_store_failure(failure: error.Error) { Log.line("the store failed: {failure}") }

fn serve_mail_program(edit connection: listener.Connection, office: Office) {
  loop {
    connection.mark_idle()  // A shutdown doesn't wait for a connection that is between requests.
    line = connection.read_line(protocol.max_line_size)

    // A bad line closes the connection, since a message's bytes may follow it.
    request = protocol.parse(line) else return send(edit connection, :rejected(:bad))
    memory.wait_before_request(edit connection)
    reply = carry_out(edit connection, office, request) catch e {
      match e {
        Rejection(reason) => Reply.rejected(reason)
        error.Error(failure) => {
          log_store_failure(failure)

          // Damage is met before anything is saved, so the requests that follow are safe to run.
          if failure.cause is not :damaged { return send(edit connection, :rejected(:down)) }
          Reply.rejected(:down)
        }
        listener.EndReason(reason) => fail reason
      }
    }

    send(edit connection, reply)
  }
}

fn carry_out(edit connection: listener.Connection, office: Office, request: Request) -> Reply {
  match request {
    :folders => {
      memory.reserve_for_reply(edit connection, memory.for_folders(database.state().folder_count()))
      :folders(database.state().list_folders())
    }
    :list(folder, first) => :messages(database.state().list(folder, first, page_size))
    :fetch(target) => fetch(edit connection, target)
    :deliver(folder, size) => deliver(edit connection, folder, size)
    :move(target, to) => :moved(saving.change((state, _) => state.move(target, to)))
    :set_flag(target, flag, is_on) => {
      saving.change((state, _) => state.set_flag(target, flag, is_on))
      :done
    }
    :delete(target) => {
      saving.change((state, tx) => {
        tx.allow_when_full()  // This is how room is made.
        state.delete(target)
      })

      :done
    }
    :remove(folder) => {
      saving.change((state, _) => state.remove_folder(office.run, folder))
      :done
    }
    :changes(word, wait) => find_changes(edit connection, word, wait)
    :sync => {
      connection.flush()
      :steps(peer.call(office))
    }
  }
}

fn fetch(edit connection: listener.Connection, target: Target) -> Reply {
  id = database.state().id_at(target)
  memory.reserve_for_reply(edit connection, memory.for_saved_body(id))
  :body(store.read_state(database.state(), state => state.fetch(target)))
}

fn deliver(edit connection: listener.Connection, folder: Folder, size: MessageSize) -> Reply {
  memory.wait_before_delivery(edit connection, memory.for_body(size))
  body = Body(connection.read_exact(size))
  slot = saving.change((state, _) => {
    taken = state.deliver(folder, body)
    _ = state.body(body.id)  // The sender may now drop its copy, so ours mustn't be damaged.
    taken
  })

  :delivered(slot, body.id)
}

fn find_changes(edit connection: listener.Connection, word: Str, wait: Duration?) -> Reply {
  claim saved_state.Database.change never called

  mark = if word == "0" {
    database.state().first_mark()
  } else {
    marks.parse(word) else fail Rejection.stale
  }

  if wait is some(limit) { wait_for_change(edit connection, mark, limit) }

  // The page is read twice, so as not to hold it while we wait for memory.
  count = database.state().changes(mark, page_size).changes.size
  memory.reserve_for_reply(edit connection, memory.for_changes(count))
  :changes(database.state().changes(mark, page_size))
}

// Returns once something has changed since the mark, the time is up or the server is stopping.
fn wait_for_change(edit connection: listener.Connection, mark: Mark, limit: Duration) {
  deadline = Clock.monotonic() + limit
  connection.flush()
  loop {
    stamp = database.state().next_stamp()
    if not database.state().changes(mark, 1).changes.is_empty() { return }

    news = database.watch(state => state.next_stamp() != stamp)
    while not news.is_due() {
      left = deadline - Clock.monotonic()
      if left <= 0s or listener.is_draining() { return }

      // A program that has closed its sending side may still be reading, so that doesn't end this.
      _ = connection.wait_for(news.key, min(left, shutdown_check), () => news.is_due())
    }
  }
}

// These are made ahead of time, since there may be no memory to spare for a goodbye.
const busy_goodbye = Reply.rejected(:busy).encode()
const bad_goodbye = Reply.rejected(:bad).encode()

pub fn send_goodbye(socket: net.Conn, reason: listener.EndReason) {
  match reason {
    :full => _ = Net.write(socket, busy_goodbye)
    :too_long => _ = Net.write(socket, bad_goodbye)
    :draining | :idle | :stopped(_) | :closed | :aborted => {}
  }
}
