// Worked cases of statements, and of choosing one with --holder.
import server/scenarios { CommandResult, run_command }
import ../main { add_newcomer, expected_ida, refusal, with_example }

const expected_fulmar: Str = embed "../../test/expected/fulmar.txt"

test "statements for an overrun that's carried forward, and for a limited carryover"
    with scenarios {
  with_example(() => {
    expect run_command(`statements cod --holder "ida dunn"`)
      == CommandResult { stdout: expected_ida }
    expect run_command(`statements cod --holder "Fulmar Boats"`)
      == CommandResult { stdout: expected_fulmar }
    expect run_command("statements cod --holder Zed")
      == refusal(2, `holder "Zed" isn't in holders.csv`)
  })
}

test "a holder's own statement never comes with that of someone whose name is like theirs"
    with scenarios {
  with_example(() => {
    add_newcomer("Ida Dunn Ltd", "Dunn", 0)
    add_newcomer("Ida", "Dunn", 0)
    expect run_command(`statements cod --holder "Ida Dunn"`)
      == CommandResult { stdout: expected_ida }
    expect run_command("statements cod --holder Jon")
      == refusal(2, `holder "Jon" isn't in holders.csv`)
  })
}

test "every holder gets a page, which names nobody else" with scenarios {
  with_example(() => {
    names = ["Ida", "Jon", "Cormorant", "Eider", "Aurora", "Boreal", "Fulmar", "Gannet"]
    pages = run_command("statements cod").stdout
    expect pages.split('\u{c}')
        .map(page => names.filter(name => page.contains(name)).join("+"))
        .join(" ")
      == names.join(" ")
    expect pages.contains("= 433,876.335 kg\n     Over the cap, so held at it: 300,000 kg\n\n")
  })
}
