// Starts the real main on simulated machines, for the server tests.
import server/scenarios { TestHost, host, main_host, start, wait }
import ../main

pub const mail_token = "a-token-for-the-desk"
pub const peer_token = "a-token-for-the-offices"

fn tokens(for_peer: Str = peer_token) -> List<Text> {
  ["MAIL_TOKENS=desk:{mail_token}", "PEER_TOKEN={for_peer}"]
}

// Starts a server beside any that the machine already has.
pub fn start_office(machine: TestHost, arguments: Str, token: Str = peer_token) {
  machine.start_service("{tokens(token).join(" ")} {arguments}")
}

// ## One office

// Runs a server on the scene's own machine, which is where a named connection goes.
pub fn with_server(options: List<Text> = [], scene: fn()) {
  scenarios.run(main.main, settings: tokens() + ["--listen", "127.0.0.1:8090"] + options, scene)
}

// ## Two offices

// Gives the scene two machines, on which no server has started yet.
pub fn with_machines(scene: fn(TestHost, TestHost)) {
  scenarios.run(main.main, autostart: false, () => scene(host("north"), host("south")))
}

// Runs two servers, each with the other as its peer.
pub fn with_offices(
  pause: Duration = 24h,
  south_token: Str = peer_token,
  scene: fn(TestHost, TestHost),
) {
  with_machines((north, south) => {
    start_office(north, "--listen 0.0.0.0:8090 --peer south:8090 --pause {pause}")
    start_office(south, "--listen 0.0.0.0:8090 --peer north:8090 --pause {pause}", south_token)
    wait(2s)
    scene(north, south)
  })
}

// Runs north on the scene's own machine, where its options can change. Only north calls.
pub fn with_one_caller(scene: fn(TestHost, TestHost)) {
  scenarios.run(main.main, autostart: false, settings: tokens(), () => {
    south = host("south")
    start_office(south, "--listen 0.0.0.0:8090")
    start_north([])
    scene(main_host(), south)
  })
}

pub fn start_north(options: List<Text>) {
  start(options + ["--listen", "0.0.0.0:8090", "--peer", "south:8090", "--pause", "24h"])
  wait(20s)  // Its first call has ended by then, even if the offices are apart.
}
