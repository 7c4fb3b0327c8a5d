import system { FakeLog, FakeStdout }

test "each outlet's copy stops at a safe place" {
  var stdout = FakeStdout.new()
  code = with Console = edit stdout, Log = FakeLog.new() { main() }
  expect code == 0

  sent = stdout.out.utf8_lossy()
  endings = [
    "would lose some of the essential part.",
    "No one was hurt. (MORE) (AP)",
    "No one was hurt. Read on at example.com/barge (AP)",
    "kept going.\" (MORE) (AP)",
    "Jan. 5. Read on at example.com/barge (AP)",
    "on Wednesday. (AP)",
  ]
  copies = sent.split_text("== ")[1..].map(part => Text(part.trim()))
  expect copies.size == endings.size
  for index, ending in endings { expect copies[index].ends_with(ending) }
}
