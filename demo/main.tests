import system { FakeLog, FakeStdin, FakeStdout }

test "a wrong sip is undone, and then thanks are sent" {
  var stdout = FakeStdout.new()
  code = with Console = edit stdout, Log = FakeLog.new(), Stdin = FakeStdin.new("sS\nppsP\n") {
    main()
  }

  expect code == 0
  expect stdout.out.utf8_lossy().lines()[2..] == [
    "Before [Rel…] (s), or from there on (p)?",
    "Before [H…] (s), or from there on (p)?",
    "Before [Rel…] (s), or from there on (p)?",
    "Before [T…] (s), or from there on (p)?",
    "Before [Y…] (s), or from there on (p)?",
    "Send [Thanks] (P), or back up (S)?",
    "Sent: Thanks",
    "Before [Rel…] (s), or from there on (p)?",
  ]
}
