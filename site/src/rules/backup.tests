import ../helpers { small_cellar }
import ./advice { advice_for }
import ./fixtures { day, today }
import ./ids { VintageId }
import ./journal { FormerKeeping }
import ./kitchen { shares, supplies }
import ./outlook { outlooks }
import ./sample { sample_cellar }
import ./service
import ./wine { Details }

expect read_backup(json.encode(sample_cellar(today))) == sample_cellar(today)

test "a backup that doesn't hang together is refused" {
  var cellar = sample_cellar(today)
  match each(0..10) {
    0 => cellar.bins.clear()
    1 => cellar.parties.clear()
    2 => cellar.wines.truncate(1)
    3 => cellar.last_id = 1
    4 => cellar.wines[0].id = cellar.wines[1].id
    5 => cellar.wines[0].details.bottle_size = 1500
    6 => cellar.last_id -= 1
    7 => cellar.journal.note_keeping(FormerKeeping {
      day: today,
      vintage: VintageId(999),
      was_kept: true,
    })
    8 => cellar.coup_de_coeur = VintageId(999)
    else => cellar.bins[0].capacity = 1
  }

  expect read_backup(json.encode(cellar)) is none
}

test "so is one whose daybook has a line of more wine than ever came in" {
  var cellar = sample_cellar(today)
  cellar.journal.note(day("2027-02-01"), cellar.wines[0].vintages[0].id, :sold, Int.max_value())
  expect read_backup(json.encode(cellar)) is none
}

test "with any one number made huge, a backup is refused or the book still works" {
  var sound = small_cellar()
  service.draw(edit sound, today, sound.wines[0].vintages[0].id, :poured, 120)
  service.draw(edit sound, today, sound.wines[0].vintages[0].id, :cooked, 100)
  parts = json.encode(sound).split(':').list()
  for at, part in parts {
    digits = part.bytes.skip(0, ascii_set("0123456789"))
    if digits == 0 { continue }
    var damaged = parts.map(it => "{it}")
    damaged[at] = "{Int.max_value()}{part[digits..]}"
    var cellar = read_backup(damaged.join(":")) else continue
    for outlook in outlooks(cellar, day("2027-04-01")) { _ = advice_for(outlook) }
    _ = supplies(
      cellar,
      shares(cellar.wines, cellar.titles(), day("2027-03-09")),
      day("2027-03-09"),
    )
    expect cellar.add_wine(Details { name: "Chablis" }) succeeds
    for wine in copy cellar.wines {
      vintage = wine.glass_vintage(today) else continue
      expect service.draw(edit cellar, today, vintage.id, :poured, 120) succeeds
    }
  }
}
