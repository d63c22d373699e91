import ./records { Records }
import ./sheet { Sheet }

// A season in which `name` has left the fishery. Without `last_season`, they owe 57 kg.
fn leaver_records(name: Str, year: Int, last_season: Text? = none) -> Records {
  cell = "\"{name.replace("\"", "\"\"")}\""
  Records {
    season: Sheet {
      file: "season.csv",
      text: "season,allowable_catch_kg,reserve_kg,carryover_percent\n{year},9,0,0",
    },
    groups: Sheet { file: "groups.csv", text: "group,cap_percent\nGone,100\nStaying,100" },
    holders: Sheet {
      file: "holders.csv",
      text: "holder,group,shares\n{cell},Gone,0\nThe only one who fishes,Staying,1",
    },
    factors: Sheet { file: "factors.csv", text: "form,factor" },
    last_season: Sheet {
      file: "last_season.csv",
      text: last_season else "season,holder,allocation_kg,owed_kg\n{year - 1},{cell},0,57",
    },
    landings: Sheet { file: "landings.csv", text: "holder,form,weight_kg" },
  }
}

// A name may be refused. One that's accepted has to find its debt again in the next season.
fn keeps_debt_or_is_refused(name: Str) -> Bool {
  fishery = leaver_records(name, 2027).fishery() catch problem {
    return problem.file == "holders.csv"
  }

  next = leaver_records(name, 2028, balances(fishery, fishery.open())).fishery()
  next.groups[0].holders[0].last.owed == 57
}

test "a debt follows every short name that's made of the signs which a spreadsheet acts on" {
  signs: List<Text> = ["", "'", "=", "-", "+", "@", ",", ";", "\"", " ", "\u{a0}", "1"]
  for a in signs {
    for b in signs {
      for c in signs {
        for d in signs { expect keeps_debt_or_is_refused("{a}{b}{c}{d}") }
      }
    }
  }
}

test "a debt follows any name" (name: Text) { expect keeps_debt_or_is_refused(name) }
