import system { FakeLog, FakeStdout }

const cards = """
  Friends, thank you all for
  coming. I met Ada in the back
  row of an orchestra, where she
  turned my pages for six years.
  -- turn --
  She was never late.
  She was never early,
  either, which is harder.
  -- turn --
  So when she told me that she
  had found somebody who could
  keep time with her, (who) (knew)
  -- turn quickly, 600ms short --
  who knew when to wait and
  when to hurry and when to say
  nothing at all, I knew that it
  was serious. To Ada and Sam!
  -- end --
  """

test "cards change after sentences, or with a preview in one that's too long for a card" {
  var stdout = FakeStdout.new()
  code = with Console = edit stdout, Log = FakeLog.new() { main() }
  expect code == 0
  expect stdout.out.utf8_lossy() == "{cards}\n"
}
