import ./fixtures { day, today }
import ./sample { sample_cellar }

expect read_backup(json.encode(sample_cellar(today))) == sample_cellar(today)

test "a backup that doesn't hang together is refused" {
  var cellar = sample_cellar(today)
  match each(0..8) {
    0 => cellar.bins.clear()
    1 => cellar.parties.clear()
    2 => cellar.wines.truncate(1)
    3 => cellar.last_id = 1
    4 => cellar.wines[0].id = cellar.wines[1].id
    5 => cellar.wines[0].details.bottle_size = 1500
    6 => cellar.last_id -= 1
    else => cellar.bins[0].capacity = 1
  }

  expect read_backup(json.encode(cellar)) is none
}

test "so is one whose daybook has a line of more wine than ever came in" {
  var cellar = sample_cellar(today)
  cellar.journal.note(day("2027-02-01"), cellar.wines[0].vintages[0].id, :sold, Int.max_value())
  expect read_backup(json.encode(cellar)) is none
}
