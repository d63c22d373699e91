// When two spellings are one name, and which names are refused. src/names.tests tries the keys
// themselves.
import server/scenarios { run_command, write_file }
import ../folders { gaps, invisibles, lookalikes, records_with, two_holders, verdict }
import ../main {
  add_newcomer, expect_every_command_refuses, name_cells, printed, replace_in, roll_over,
  with_example, with_folder,
}

// Spellings that match.

// Gives a group, a holder and a form the same name. Each other spelling can't be listed beside it,
// and can be used to refer to it.
fn expect_one_name(name: Str, spellings: [Text]) {
  (groups, holders, factors) = ("{name},5", "{name},{name},1", "{name},2")
  plain = records_with(
    groups: groups,
    holders: holders,
    factors: factors,
    last: "2026,{name},0,9",
    landed: "2026,{name},{name},3",
  ).fishery()
  for other in spellings {
    expect verdict(records_with(groups: "{groups}\n{other},5")).ends_with("is listed twice")
    expect verdict(records_with(holders: "{name},South,1\n{other},South,1"))
      .ends_with("is listed twice")
    expect verdict(records_with(factors: "{factors}\n{other},2")).ends_with("is listed twice")
    expect records_with(
      groups: groups,
      holders: "{name},{other},1",
      factors: factors,
      last: "2026,{other},0,9",
      landed: "2026,{other},{other},3",
    ).fishery() == plain
  }
}

test "names that look the same are the same, in every sheet" {
  expect_one_name("A b", lookalikes("A b"))
}

test "names match beyond ASCII, whatever their case or how an accent was typed" {
  expect verdict(records_with(groups: "Þórshöfn,5\n\u{a0}ÞÓRSHO\u{308}FN,5"))
    == "groups.csv, line 4: group \"ÞÓRSHO\u{308}FN\" is listed twice"
}

const hyphens = "-\u{2010}\u{2011}\u{2012}\u{2013}\u{2014}\u{2015}\u{2212}"
const apostrophes = "'\u{2018}\u{2019}\u{2bc}"

test "every kind of hyphen and of apostrophe is the same, wherever it is in a name" {
  name = each("O'Neil Co-op", "'t Hoen", "Dunns' - '88", "-'a-'b")
  spellings = hyphens.char_list().flat_map(hyphen => {
    apostrophes.char_list().map(mark => name.replace("-", "{hyphen}").replace("'", "{mark}"))
  })

  for spelling in spellings { expect_one_name(spelling, spellings) }
}

test "every kind of i is the same letter, in every sheet" {
  spellings: List<Text> = ["Kir", "KIR", "Kır", "KİR", "KI\u{307}R"]
  for spelling in spellings { expect_one_name(spelling, spellings) }
}

test "a name matches with or without an apostrophe in front" {
  name = each("88 Boats", "'88 Boats", "''88 Boats")
  fishery = records_with(holders: "'88 Boats,South,1", last: "2026,{name},0,9").fishery()
  expect fishery.groups[0].holders[0].last.owed == 9
}

test "names that look different stay apart" {
  expect verdict(records_with(groups: "A b,1\nAb,1\nA-b,1\nA'b,1\nÁb,1\nAb',1")) == "accepted"
}

test "an awkward name is read back from the balances, and can't run as a formula" with scenarios {
  name = each("=1+1", "'=1", "''=1", "007", "'007", "''007", "'t Hoen", "-x", "Þór", `"A, ""B"""`)
  with_example(() => {
    add_newcomer(name, "Dunn", 10)
    expect not run_command("balances cod").stdout.contains(",=")
    expect name_cells("settlement cod") == name_cells("balances cod")
    roll_over(2028)
    expect run_command("balances cod").stderr == ""
  })
}

test "a holder whose name starts with an apostrophe can get their statement" with scenarios {
  with_example(() => {
    add_newcomer("'88 Boats", "Dunn", 10)
    expect printed(`statements cod --holder "'88 Boats"`).lines()[1] == "   Holder: '88 Boats"
  })
}

test "--holder and the order of name go by the plain hyphen and apostrophe" with scenarios {
  with_folder(two_holders, () => {
    for name in ["Oa", "O\u{2013}b", "O-a", "O’Neil"] { add_newcomer(name, "South", 0) }
    expect name_cells("balances cod")[3..] == ["O’Neil", "O-a", "O\u{2013}b", "Oa"]
    expect printed(`statements cod --holder "o'neil"`).lines()[1] == "   Holder: O’Neil"
    expect printed("statements cod --holder O\u{2212}a").lines()[1] == "   Holder: O-a"
  })
}

test "a Turkish holder is found by their capitals, and wins a tie as if ı were i" with scenarios {
  with_folder(two_holders, () => {
    replace_in("cod/season.csv", "25000", "24999")
    write_file("cod/groups.csv", "group,cap_percent\nРыба Ltd,100\n")
    write_file("cod/holders.csv", "holder,group,shares\nKo O'Neil,Рыба Ltd,1\nKılıç,Рыба Ltd,1\n")
    write_file(
      "cod/last_season.csv",
      "season,holder,allocation_kg,owed_kg\n2026,Ko O'Neil,40000,0\n2026,Kılıç,20000,0\n",
    )
    write_file(
      "cod/landings.csv",
      "season,holder,form,weight_kg\n2026,Ko O’Neil,whole,38000\n2026,KILIÇ,whole,23000\n",
    )
    expect printed("balances cod").lines()[1..]
      == ["2027,Kılıç,37501,0,3000,34501,0,74001,0", "2027,Ko O'Neil,37500,2000,0,39500,0,74001,0"]
    expect printed("statements cod --holder KILIÇ").lines()[1] == "   Holder: Kılıç"
  })
}

// Names that are refused.

test "a name that looks blank is blank" {
  for name in invisibles + gaps {
    expect verdict(records_with(holders: "{name},South,1"))
      == "holders.csv, line 3: holder is blank"
  }
}

test "a direction mark is refused in a name, though it's invisible" {
  expect verdict(records_with(holders: "C{each("\u{200e}", "\u{200f}", "\u{202a}")}y,South,1"))
    == "holders.csv, line 3: holder has a line break or another control character"
}

// Each kind has capitals, accented letters, and letters from beyond its alphabet's first block.
table Piece | choices: Str {
  latin     | "eOéßＡ"
  greek     | "οΑάἀ"
  cyrillic  | "еОйԛ"
  unseen    | "\u{301}\u{323}\u{483}\u{20dd}\u{ad}\u{200b}\u{3164}\u{fe0f}"
  other     | " -'\u{2bc}.7µ鱈ա"
}

// Names that have these pieces in order, and between them use every choice of each.
fn names_of(pieces: [Piece]) -> List<Text> {
  List.filled_by(9, n => {
    var name = "1"
    for i, piece in pieces {
      choices = piece.choices.char_list()
      name.push_char(choices[(n + i) % choices.size])
    }

    name
  })
}

fn expect_refused_if_mixed(pieces: [Piece]) {
  seen = pieces.filter(piece => piece != :unseen).map(piece => piece.name).join(" ")
  is_mixed = ["latin greek", "latin cyrillic", "greek latin", "cyrillic latin"].any(
    pair => seen.contains(pair)
  )
  for name in names_of(pieces) {
    for (sheets, place) in [
      (records_with(groups: "{name},5"), "groups.csv, line 3: group"),
      (
        records_with(holders: "{name},South,1", last: "2026,{name},0,0"),
        "holders.csv, line 3: holder",
      ),
      (records_with(factors: "{name},2"), "factors.csv, line 3: form"),
    ] {
      if is_mixed {
        expect verdict(sheets).starts_with("{place} \"{name.trim()}\" has a Latin letter next to")
      } else {
        expect verdict(sheets) == "accepted"
      }
    }
  }
}

test "a name is refused just if a reader would see a Latin letter next to a Greek or Cyrillic one" {
  expect_refused_if_mixed([each(Piece.all), each(Piece.all), each(Piece.all)])
}

test "a name of any length is refused just if it mixes alphabets" (pieces: List<Piece>) {
  expect_refused_if_mixed(pieces)
}

// A second spelling never gives a group a second cap.

test "an invisible character doesn't give a group a second cap" {
  expect verdict(records_with(groups: "South\u{200b},60"))
    == "groups.csv, line 3: group \"South\u{200b}\" is listed twice"
}

// Lists Northern Seafoods twice, under these names, with one of its holders in each.
fn split_northern_seafoods(first: Str, second: Str) {
  replace_in("cod/groups.csv", "Northern Seafoods,30", "{first},30\n{second},30")
  replace_in("cod/holders.csv", "Trawl,Northern Seafoods", "Trawl,{first}")
  replace_in("cod/holders.csv", "Fishing,Northern Seafoods", "Fishing,{second}")
}

test "another kind of hyphen or apostrophe doesn't give a group a second cap" with scenarios {
  (first, second) = each(("Northern Co-op", "Northern Co\u{2011}op"), ("O'Neil", "O’Neil"))
  with_example(() => {
    split_northern_seafoods(first, second)
    expect_every_command_refuses("groups.csv, line 3: group \"{second}\" is listed twice")
  })
}

test "a Turkish name in capitals doesn't give a group a second cap" with scenarios {
  (first, second) = each(("Kılıç", "KILIÇ"), ("İpek", "ipek"), ("Kır", "Kir"))
  with_example(() => {
    split_northern_seafoods(first, second)
    expect_every_command_refuses("groups.csv, line 3: group \"{second}\" is listed twice")
  })
}

test "a Cyrillic letter among Latin ones doesn't give a group a second cap" with scenarios {
  (first, second) = each(("Northern Seafoods", "North\u{435}rn Seafoods"), ("North", "N\u{43e}rth"))
  with_example(() => {
    split_northern_seafoods(first, second)
    expect_every_command_refuses(
      "groups.csv, line 3: group \"{second}\" has a Latin letter next to a Greek or Cyrillic one, so it could pass for another name"
    )
  })
}
