import system { FakeLog, FakeStdout }

test "the demo prints natural French" {
  var stdout = FakeStdout.new()
  code = with Console = edit stdout, Log = FakeLog.new() { main() }
  expect code == 0
  expect stdout.out.utf8_lossy().lines() == [
    "Je viens de <b>Paris</b>.",
    "Je viens d'<b>Orléans</b>.",
    "Je viens du <b>Havre</b>.",
    "Je viens des <b>Alpes</b>.",
    "Je viens de <b>Hongrie</b>.",
    "Une photo du chat",
    "Une photo de l'ours",
    "Une photo du hibou",
    "Merci de le signaler",
    "Merci de l'aider",
    "La fin d'<i>Antigone</i>",
    "La fin de <i>Les Misérables</i>",
    "Avis de Harry",
    "Avis d'Ypres",
  ]
}
