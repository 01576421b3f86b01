// An exchange with the other office, over one connection.
import server/listener { Connection }
import server/rules
import ./office { Office }
import ./state { database }
import ./transfer

// The merge is on disk before any of the answer is sent, so the caller never acts on a number that
// this office could forget.
pub fn answer_call(edit connection: Connection, office: Office) {
  offer = transfer.receive_batch(edit connection)
  answer = database.change(rules.no_caller(), (state, _) => state.answer(office.run, offer))
  transfer.send_list(edit connection, answer.steps, step => :renumber(step))
  transfer.send_batch(edit connection, answer.batch)
}
