// Joining the sheets into a fishery. The rules for each sheet are tested in src/rules/.
import ./folders { records_with, verdict }
import ./samples { Sample }

test "the sheets are joined by name, whatever the case, and put in order" {
  fishery = records_with(
    groups: "North,12.5",
    holders: "ann,SOUTH,1",
    factors: "filleted,2.6",
    last: "2026,Ann,0,0",
    landed: "2026,BO,Filleted,3\n2026,bo,gutted,10.5",
  ).fishery()
  ann = Holder { name: "ann", shares: 1, last: LastSeason { allocation: 0, owed: 0 }, landed: [] }
  bo = Holder {
    name: "Bo",
    shares: 2.5,
    last: LastSeason { allocation: 500, owed: 7 },
    landed: [
      Landed { form: "filleted", weight: 3, factor: 2.6 },
      Landed { form: "gutted", weight: 21, factor: 1.17 },
    ],
  }

  expect fishery == Fishery {
    terms: Terms { year: 2027, allowable_catch: 1000, reserve: 100, carryover_percent: 10 },
    groups: [
      Group { name: "North", cap_percent: 12.5, holders: [] },
      Group { name: "South", cap_percent: 60, holders: [ann, bo] },
    ],
  }
}

test "there's one season, whose reserve fits in its catch" {
  expect verdict(records_with(season: "")) == "season.csv: there's no season below the headings"
  expect verdict(records_with(season: "2027,9,0,0\n2028,9,0,0"))
    == "season.csv, line 3: there can be only one season"
  expect verdict(records_with(season: "2027,9,10,0"))
    == "season.csv, line 2: the reserve is more than the allowable catch"
  expect verdict(records_with(season: "2027,9,9,0")) == "accepted"
  expect verdict(records_with(season: "2027/28,9,0,0"))
    == `season.csv, line 2: season must be a year, but is "2027/28"`
}

test "nothing is listed twice" {
  expect verdict(records_with(groups: "south,5"))
    == `groups.csv, line 3: group "south" is listed twice`
  expect verdict(records_with(holders: "BO,South,1"))
    == `holders.csv, line 3: holder "BO" is listed twice`
  expect verdict(records_with(factors: "gutted,2"))
    == `factors.csv, line 3: form "gutted" is listed twice`
  expect verdict(records_with(last: "2026,Bo,1,0"))
    == `last_season.csv, line 3: holder "Bo" is listed twice`
}

test "every name has to be known" {
  expect verdict(records_with(holders: "Cy,Suoth,1"))
    == `holders.csv, line 3: group "Suoth" isn't in groups.csv`
  expect verdict(records_with(last: "2026,Cy,0,50"))
    == `last_season.csv, line 3: holder "Cy" isn't in holders.csv`
  expect verdict(records_with(landed: "2026,Cy,gutted,1"))
    == `landings.csv, line 3: holder "Cy" isn't in holders.csv`
  expect verdict(records_with(landed: "2026,Bo,whole,1"))
    == `landings.csv, line 3: form "whole" isn't in factors.csv`
}

test "somebody has to hold shares" {
  holders = Sheet { file: "holders.csv", text: "holder,group,shares\nBo,South,0" }
  expect verdict(Records { ..records_with(), holders }) == "holders.csv: nobody holds any shares"
}

fn expect_read_back(sample: Sample) {
  expect sample.folder().records().fishery() == sample.fishery()
}

test "every holder and every figure in the sheets reaches the fishery" {
  expect_read_back(samples.draw(u64(each(0..samples.fixed_seeds))))
}

test "any sample's sheets are read back" (seed: u64) { expect_read_back(samples.draw(seed)) }

test "every transfer reaches the fishery, in whatever order the rows come" {
  expect_read_back(samples.draw_with_transfers(u64(each(0..samples.fixed_seeds))))
}

test "any sample's transfers are read back" (seed: u64) {
  expect_read_back(samples.draw_with_transfers(seed))
}

test "every mark in the sheets reaches the fishery" {
  expect_read_back(samples.draw_with_closures(u64(each(0..samples.fixed_seeds))))
}
