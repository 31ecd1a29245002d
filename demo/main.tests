import system { FakeEnv, FakeLog, FakeStdout }

fn run(arguments: List<Text>) -> (u8, Text) {
  var stdout = FakeStdout.new(), env = FakeEnv.new()
  env.arguments = arguments
  code = with Console = edit stdout, Log = FakeLog.new(), Env = take env { main() }
  (code, stdout.out.utf8_lossy())
}

test "the sample desk issues, voids and refuses" {
  (code, out) = run([])
  expect code == 0
  expect out.contains("bag 0125000003: issued, after voiding [not_alone]")
  expect out.contains("bag 0125000002: refused")
  expect out.ends_with("label 6: [0125000004]  chip: 0125000004\nWrites to neighbors: 0\n")
}

test "the arguments are the bags" {
  expect run(["0999123456"]).1.contains("label 0: [0999123456]  chip: 0999123456\nWrites")
  expect run(["12"]) == (2, "")
}
