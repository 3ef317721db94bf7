// The log is saved whole or not at all.
import server/scenarios { Peers, check_all_or_nothing, check_concurrent, run_command }
import ../main { command, expect_failure, with_station }
import ./fake_library { FakeLibrary }
import ./station_file { across_midnight }

with scenarios, Peers = FakeLibrary()

test "a log that can't be saved is a failure" {
  with_station(across_midnight("aFF", "bSM"), () => {
    result = run_command("station.json --week 2027-01-11 --out missing/log.csv")
    expect_failure(result, exit_code: 4, saying: "can't save the log")
  })
}

test "whatever fails, the log is the old one or the new one" {
  with_station(across_midnight("aFF", "bSM"), () => check_all_or_nothing(command))
}

test "two runs at once leave one whole log" {
  with_station(
    across_midnight("aFF", "bSM"),
    () => check_concurrent(command, command.replace("01-11", "01-18")),
  )
}
