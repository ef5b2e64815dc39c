// Runs the command on files that it has to refuse. register.tests has each mistake's message.
import server/scenarios
import ../main { assets, failed, header, run }

with scenarios

test "a file that can't be read, or isn't text, is reported" {
  expect run("x") == failed(2, [`"x": no such file or folder`])
  expect run("-", [0xff]) == failed(1, ["the file isn't UTF-8; save it as CSV UTF-8"])
}

test "a file with a mistake gives no schedules, even for its good rows" {
  input = assets + "Desk,2024-01-01,5,1,2,40%\n,2024-01-01,5,1,0,40%\n"
  expect run("-", input) == failed(1, [
    "line 4: salvage, 2.00, is more than the cost, 1.00",
    "line 5: asset is empty, but should be a name",
  ])
}

test "a mistake in a later year stops an earlier year's report" {
  input = """
    asset,date,life,cost,salvage,rate,proceeds
    Van,2024-07-15,5,30000,3000,40%,
    Van,2026-10-20,,,,,9000
    Van,2026-10-20,6,,,,

    """
  message = "line 4: the revision isn't dated before the asset's disposal, 2026-10-20, on line 3"
  expect run("--year 2024 -", input) == failed(1, [message])
}

test "--whole doesn't round away a mistake in the file" {
  input = header + "Van,2024-07-15,5,30000,3000,40%\nSafe,2027-02-01,5,800.20,800.40,40%\n"
  message = "line 3: salvage, 800.40, is more than the cost, 800.20"
  expect run("--year 2026 --whole -", input) == failed(1, [message])
}

test "a revision is refused if an earlier one has ended the life" {
  input = """
    asset,date,life,cost,salvage,rate
    Van,2024-07-15,5,100,0,40%
    Van,2027-03-01,4,,,
    Van,2026-01-01,32m,,,

    """
  message = "line 3: the asset's life ended before this month, so it can't be revised"
  expect run("-", input) == failed(1, [message])
}
