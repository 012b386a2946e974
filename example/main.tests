import system { FakeStdout }

const readme: Str = embed "../README.md"
const source: Str = embed "main.stet"

test "this is the README's first program, and it prints what the README shows" {
  expect readme.contains(
    "```stet\n" + source.replace("import spells", "import risk/spells") + "```"
  )

  var stdout = FakeStdout.new()
  code = with Console = edit stdout { main() }
  expect code == 0 and readme.contains("```text\n{stdout.out.utf8_lossy()}```")
}
