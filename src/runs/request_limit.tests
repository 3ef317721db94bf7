// A run keeps to the station's request limit.
import server/scenarios { CommandResult, FakeResponse, Peers, run_command }
import ../main { all_filled, command, with_station }
import ./fake_library { FakeLibrary, noon }
import ./station_file { TestStation, across_midnight }

with scenarios, Peers = FakeLibrary()

test "each song is fetched once, under the station's request limit" {
  with_station(across_midnight("aFF+bSM", "cFF+aFF"), () => {
    expect run_command(command).exit_code == 0
    expect Peers.requests.size == 5
    for at in 2..5 { expect Peers.requests[at] - Peers.requests[at - 2] >= 10s }
  })
}

test "a wait for the request limit may be far longer than a request may take" {
  with_station(TestStation { requests: 1, seconds: 3600 }, () => {
    Peers.script_replies("a", [FakeResponse { body: noon, delay_ms: 9_000 }])
    expect run_command(command) == CommandResult { stdout: all_filled }
    expect Peers.requests.size == 4
    for at in 1..4 { expect Peers.requests[at] - Peers.requests[at - 1] >= 1h }
  })
}
