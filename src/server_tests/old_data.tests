// The data folders that earlier releases wrote still open.
import server/scenarios { kill, main_host, start, wait, write_file }
import ./clients { ask, changes, deliver, message, send }
import ../mail { id_of }
import ./servers { with_offices, with_server }

with scenarios

// The first release wrote this. It has "owls" as inbox 1, and has deleted "eels". Like the others,
// it lacks its two reserves of empty space.
const data_before_numbers_from = embed "../../test/data_before_numbers_from/"

// The last release without CHANGES wrote this, with the same mail.
const data_before_changes = embed "../../test/data_before_changes/"

// Both offices' folders, from the last release without REMOVE. They have exchanged, and have "owls"
// as inbox 1, and "eels" deleted from spam 1.
const data_before_remove = embed "../../test/data_before_remove/"

fn start_with_data(files: [(Str, [u8])]) {
  kill()
  main_host().edit_disk(disk => disk.files.retain((path, _) => not path.starts_with("data/")))
  for (name, bytes) in files { write_file("data/{name}", bytes) }
  start([])
}

test "the first release's data still opens" {
  with_server(() => {
    start_with_data(data_before_numbers_from)
    expect send("ann", "LIST inbox\nFETCH inbox 1\n") == "OK 1\n1 {id_of("owls")}\nOK 4\nowls"
    expect deliver("ann", "inbox", "eels") == "ERR deleted\n"
    expect deliver("ann", "inbox", "bats") == "OK inbox 3 {id_of("bats")}\n"
    expect deliver("ann", "yes", "newts") == "OK yes 1 {id_of("newts")}\n"
  })
}

test "mail from before there was CHANGES is listed, unless it's deleted" {
  with_server(() => {
    start_with_data(data_before_changes)
    (mark, lines) = changes("0")
    expect lines == [message("owls", "inbox 1")] and changes(mark).1 == []
    expect send("ann", "FLAG {id_of("owls")} seen\n") == "OK\n"
    expect changes(mark).1 == [message("owls", "inbox 1 seen")]

    // That data was another office's, or is this one's backup.
    start_with_data(data_before_changes)
    expect send("ann", "CHANGES {mark}\n") == "ERR stale\n"
  })
}

test "an empty folder from before there was REMOVE can be removed" {
  with_offices(scene: (north, south) => {
    for office in [north, south] { office.kill() }
    for (office, prefix) in [(north, "north/"), (south, "south/")] {
      office.edit_disk(disk => {
        disk.files.retain((path, _) => not path.starts_with("data/"))
        for (path, bytes) in data_before_remove {
          if path.strip_prefix(prefix) is some(name) { disk.write_file("data/{name}", bytes) }
        }
      })

      office.start()
    }

    wait(2s)
    for office in [north, south] {
      expect ask(office, "FOLDERS") == "OK 2\ninbox 1 2\nspam 0 2\n"
    }

    expect ask(south, "REMOVE spam") == "OK\n"
    expect ask(north, "SYNC") == "OK 0\n"
    for office in [north, south] { expect ask(office, "FOLDERS") == "OK 1\ninbox 1 2\n" }
  })
}
