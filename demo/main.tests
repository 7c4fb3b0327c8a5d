import system { FakeLog, FakeStdout }

test "each outlet's copy stops at a safe place" {
  var stdout = FakeStdout.new()
  code = with Console = edit stdout, Log = FakeLog.new() { main() }
  expect code == 0

  sent = stdout.out.utf8_lossy()
  endings = ["(nothing fits)", "No one was hurt.", "No one was hurt.", "kept going.\"", "Jan. 5."]
  copies = sent.split_text("== ")[1..].map(part => Text(part.trim()))
  expect copies.size == endings.size
  for index, ending in endings { expect copies[index].ends_with(ending) }
}
