import ./samples { Sample }

// A valid set of records, with any rows added to its sheets.
fn records(
  season: Str = "2027,1000,100,10",
  groups: Str = "",
  holders: Str = "",
  factors: Str = "",
  last: Str = "",
  landed: Str = "",
) -> Records {
  Records {
    season: Sheet {
      file: "season.csv",
      text: "season,allowable_catch_kg,reserve_kg,carryover_percent\n{season}",
    },
    groups: Sheet { file: "groups.csv", text: "group,cap_percent\nSouth,60\n{groups}" },
    holders: Sheet { file: "holders.csv", text: "holder,group,shares\nBo,South,2.5\n{holders}" },
    factors: Sheet { file: "factors.csv", text: "form,factor\ngutted,1.17\n{factors}" },
    last_season: Sheet {
      file: "last_season.csv",
      text: "season,holder,allocation_kg,owed_kg\n2026,Bo,500,7\n{last}",
    },
    landings: Sheet {
      file: "landings.csv",
      text: "holder,form,weight_kg\nBo,gutted,10.5\n{landed}",
    },
  }
}

fn Records.refusal(self) -> Text {
  _ = @fishery() catch problem { return problem.text() }
  "accepted"
}

test "the sheets are joined by name, whatever the case, and put in order" {
  fishery = records(
    groups: "North,12.5",
    holders: "ann,SOUTH,1",
    factors: "filleted,2.6",
    landed: "BO,Filleted,3\nbo,gutted,10.5",
  ).fishery()
  ann = Holder { name: "ann", shares: 1, last: LastSeason { allocation: 0, owed: 0 }, landed: [] }
  bo = Holder {
    name: "Bo",
    shares: 2.5,
    last: LastSeason { allocation: 500, owed: 7 },
    landed: [
      Landed { form: "filleted", weight: 3, factor: 2.6 },
      Landed { form: "gutted", weight: 21, factor: 1.17 },
    ],
  }

  expect fishery == Fishery {
    terms: Terms { year: 2027, allowable_catch: 1000, reserve: 100, carryover_percent: 10 },
    groups: [
      Group { name: "North", cap_percent: 12.5, holders: [] },
      Group { name: "South", cap_percent: 60, holders: [ann, bo] },
    ],
  }
}

test "there's one season, whose reserve fits in its catch" {
  expect records(season: "").refusal() == "season.csv: there's no season below the headings"
  expect records(season: "2027,9,0,0\n2028,9,0,0").refusal()
    == "season.csv, line 3: there can be only one season"
  expect records(season: "2027,9,10,0").refusal()
    == "season.csv, line 2: the reserve is more than the allowable catch"
  expect records(season: "2027,9,9,0").refusal() == "accepted"
  expect records(season: "2027/28,9,0,0").refusal()
    == `season.csv, line 2: season must be a year, but is "2027/28"`
}

test "nothing is listed twice" {
  expect records(groups: "south,5").refusal() == `groups.csv, line 3: group "south" is listed twice`
  expect records(holders: "BO,South,1").refusal()
    == `holders.csv, line 3: holder "BO" is listed twice`
  expect records(factors: "gutted,2").refusal()
    == `factors.csv, line 3: form "gutted" is listed twice`
  expect records(last: "2026,Bo,1,0").refusal()
    == `last_season.csv, line 3: holder "Bo" is listed twice`
}

test "every name has to be known" {
  expect records(holders: "Cy,Suoth,1").refusal()
    == `holders.csv, line 3: group "Suoth" isn't in groups.csv`
  expect records(last: "2026,Cy,0,50").refusal()
    == `last_season.csv, line 3: holder "Cy" isn't in holders.csv`
  expect records(landed: "Cy,gutted,1").refusal()
    == `landings.csv, line 3: holder "Cy" isn't in holders.csv`
  expect records(landed: "Bo,whole,1").refusal()
    == `landings.csv, line 3: form "whole" isn't in factors.csv`
  expect records(holders: "Cy,South,1", landed: "Cy,gutted,1").refusal()
    == `landings.csv, line 3: holder "Cy" isn't in last_season.csv`
}

test "balances from another season are refused" {
  expect records(season: "2028,9,0,0").refusal()
    == "last_season.csv, line 2: season 2026 isn't the one before 2028"
}

test "numbers are checked as they come in" {
  expect records(groups: "North,101").refusal()
    == `groups.csv, line 3: cap_percent must be from 0 to 100, with at most 4 decimal places, but is "101"`
  expect records(factors: "filleted,0.38").refusal()
    == `factors.csv, line 3: factor must be 1 or more, with at most 4 decimal places, but is "0.38"`
  expect records(landed: "Bo,gutted,-4").refusal()
    == `landings.csv, line 3: weight_kg must be 0 or more, with at most 3 decimal places, but is "-4"`
  expect records(landed: "Bo,gutted,9223372036854775").refusal()
    == "landings.csv, line 3: the weights are too large to add up"
}

test "somebody has to hold shares" {
  holders = Sheet { file: "holders.csv", text: "holder,group,shares\nBo,South,0" }
  expect Records { ..records(), holders }.refusal() == "holders.csv: nobody holds any shares"
}

fn expect_read_back(sample: Sample) {
  sheets = sample.files().map(file => Sheet { file: file.name, text: file.text })
  [season, groups, holders, factors, last_season, landings] = sheets else panic("there are six")
  expect Records { season, groups, holders, factors, last_season, landings }.fishery()
    == sample.fishery()
}

test "every holder and every figure in the sheets reaches the fishery" {
  expect_read_back(samples.draw(u64(each(0..samples.fixed_seeds))))
}

test "any sample's sheets are read back" (seed: u64) { expect_read_back(samples.draw(seed)) }
