import system { FakeLog, FakeStdout }

const readme: [u8] = embed "../README.md"
const source: [u8] = embed "sketch.stet"

test "README.md shows this program, from its import on" {
  (_, code) = source.cut_bytes("import undelete")
  expect code is some(shown) and readme.contains(shown)
}

test "it prints what its comments say" {
  var stdout = FakeStdout.new()
  code = with Console = edit stdout, Log = FakeLog.new() { main() }
  expect code == 0 and stdout.out.utf8_lossy() == "false\nsketch\n"
}
