# Radio Award Credits

A library, and a small command, that match a radio amateur's contacts with other stations' confirmations. They show the awards that she has earned, the near matches that failed, and the unconfirmed contacts that would advance the most awards.

## The command

    stet build -o tmp/credits
    tmp/credits report -l sample/log.adi -c sample/confirmations.adi -t sample/territories.csv -a sample/awards.json
    tmp/credits locate DL/W1AW/P --on 2024-03-01 -t sample/territories.csv

The first run prints [sample/report.txt](sample/report.txt), and the second `DL/W1AW/P: Germany (prefix DL)`. `-l`, `-c` and `-t` may be repeated. `report` also takes `--tolerance 10m` (30 minutes by default), `--places` to list each credit, and `--top N` to show more than ten leads. The exit code is 2 for bad input, and 3 if output was lost.

## The files

[sample/](sample) has one of each. Its table is made up, and no real prefix list comes with the program. All dates and times are in UTC. A range of dates includes both ends, and either may be left out.

- **The log and the confirmations** are ADIF (.adi). A record needs `CALL`, `QSO_DATE`, `TIME_ON`, `MODE`, and `BAND` or `FREQ`. In both files `CALL` is the other station, as in a confirmation service's download.
- **A territory table** is CSV, with the columns `match,territory,from,to`. A match is a prefix such as `KH6`, or an exception such as `=KH6XX`. An empty territory means that it counts for none.
- **The awards** are a JSON list. An award has a `name` and `categories`, and may be limited by `from`, `to` and `territories`. A category has a `name` and the number of places `needed`, and may be limited by `bands` and `modes` (`cw`, `phone`, `digital`, `image`). An award is earned when all its categories are complete.

[NOTES.md](NOTES.md) has the finer rules, and the questions that the spec left open.

## The library

Only src/main.stet touches files. `assessment.assess` takes plain values, which you can read from the formats above or build yourself. From a module in src/:

```stet
import ./adif
import ./assessment
import ./awards
import ./territory_table

pub fn earned(log: Str, confirmations: Str, prefixes: Str, conditions: Str) -> List<Text> {
  found = assessment.assess(
    adif.read_log(log),
    adif.read_confirmations(confirmations),
    territory_table.read(prefixes),
    awards.read(conditions),
  )

  found.standings.filter(each => each.is_earned()).map(each => copy each.award.name)
}
```

The result also has `pairing`, `near_matches`, `leads` and `unplaced`. For one step alone, call `calls.whereabouts`, `Atlas.locate` or `pairing.pair_up`.

## What's proved

These hold whenever the library returns an answer.

- One confirmation validates at most one contact, even if it's supplied twice.
- A pair has the same call sign, band and mode group, and times within the tolerance.
- An exception for a call sign, on its dates, decides the territory whatever the prefixes say. No row of a table is used outside its dates.
- Every credit has a contact in the log and a confirmation that agrees with it, and is for the territory that's found for that call sign on the contact's own date.
- A category has just the places of the paired contacts that meet its conditions. Each counts once, as credits are kept in a map by place.
- An award is earned exactly when each of its categories has the number needed.
- A contact is judged to advance an award exactly when it would bring a new place to a category that's still short. Leads with more awards come first.

## What's only tested

- That pairing confirms as many contacts as possible, with the closest times. It's compared with a search of every pairing.
- Interpreting portable call signs, and choosing the longest prefix.
- That the right leads are listed, and which would earn an award. Whole assessments are compared with a simple model.
- Near matches, reading the files, and printing the report.
- Size: a test runs 300,000 contacts. Measured by hand, two million took 9 seconds and 770 MB.
