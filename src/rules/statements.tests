// Worked cases of statements, and of choosing one with --holder.
import server/scenarios { CommandResult, run_command }
import ../folders { Folder, Headings, four_groups, with_marks }
import ../main { add_newcomer, expected_ida, printed, refusal, with_example, with_folder }

const expected_fulmar: Str = embed "../../test/expected/fulmar.txt"
const expected_di: Str = embed "../../test/expected/di.txt"
const expected_ann: Str = embed "../../test/expected/ann.txt"
const expected_ann_and_ed: Str = embed "../../test/expected/ann_and_ed.txt"

test "statements for an overrun that's carried forward, and for a limited carryover"
    with scenarios {
  with_example(() => {
    expect run_command(`statements cod --holder "ida dunn"`)
      == CommandResult { stdout: expected_ida }
    expect run_command(`statements cod --holder "Fulmar Boats"`)
      == CommandResult { stdout: expected_fulmar }
    expect run_command("statements cod --holder Zed")
      == refusal(2, `holder "Zed" isn't in holders.csv`)
  })
}

test "a statement shows each form landed, and each round up to a spare kilogram" with scenarios {
  with_folder(four_groups, () => { expect printed("statements cod --holder di") == expected_di })
}

test "a statement shows a lease and a debt, and stops at the round that caps the group"
    with scenarios {
  folder = Folder { ..four_groups, transfers: ["2026,lease,Ann,Bo,10", "2026,debt,Di,Ann,48"] }
  with_folder(folder, () => {
    expect printed("statements cod --holder Ann") == expected_ann
  })
}

test "statements for a holder with nothing to settle, and for a closed account" with scenarios {
  folder = Folder {
    headings: Headings { holders: with_marks },
    season: ["2027,1001,100,10"],
    groups: ["North,100"],
    holders: ["Ann,North,1,", "Ed,North,0,yes"],
    factors: ["whole,1", "gutted,1.25"],
    last_season: ["2026,Ann,0,0", "2026,Ed,50,0"],
    landings: ["2026,Ed,whole,20"],
  }

  with_folder(folder, () => { expect printed("statements cod") == expected_ann_and_ed })
}

test "an unknown --holder exits with 2, and prints nothing" with scenarios {
  with_folder(four_groups, () => {
    expect run_command("statements cod --holder Zed")
      == refusal(2, `holder "Zed" isn't in holders.csv`)
  })
}

test "a holder's own statement never comes with that of someone whose name is like theirs"
    with scenarios {
  with_example(() => {
    add_newcomer("Ida Dunn Ltd", "Dunn", 0)
    add_newcomer("Ida", "Dunn", 0)
    expect run_command(`statements cod --holder "Ida Dunn"`)
      == CommandResult { stdout: expected_ida }
    expect run_command("statements cod --holder Jon")
      == refusal(2, `holder "Jon" isn't in holders.csv`)
  })
}

test "every holder gets a page, which names nobody else" with scenarios {
  with_example(() => {
    names = ["Ida", "Jon", "Cormorant", "Eider", "Aurora", "Boreal", "Fulmar", "Gannet"]
    pages = run_command("statements cod").stdout
    expect pages.split('\u{c}')
        .map(page => names.filter(name => page.contains(name)).join("+"))
        .join(" ")
      == names.join(" ")
    expect pages.contains("= 433,876.335 kg\n     Over the cap, so held at it: 300,000 kg\n\n")
  })
}
