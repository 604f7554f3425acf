# Radio Award Credits

A library, and a small command, that match a radio amateur's contacts with other stations' confirmations. They show the awards that she has earned for territories, states, CQ zones and grid squares, the near matches that failed, the confirmations that lack a place, and the unconfirmed contacts that would advance the most awards.

## The command

    stet build -o tmp/credits
    tmp/credits report -l sample/log.adi -c sample/confirmations.adi -t sample/territories.csv -a sample/awards.json
    tmp/credits locate DL/W1AW/P --on 2024-03-01 -t sample/territories.csv

The first run prints [sample/report.txt](sample/report.txt), and the second `DL/W1AW/P: Germany (prefix DL)`. `-l`, `-c` and `-t` may be repeated, and a second value for any other option is refused. `report` also takes `--tolerance 10m` (30 minutes by default), `--places` to list each credit and each of an award's `places` that's missing, and `--top N` to show more than ten leads. The exit code is 2 for bad input, and 3 if output was lost.

## The files

[sample/](sample) has one of each. Its table is made up, and no real prefix list comes with the program. All dates and times are in UTC. A range of dates includes both ends, and either may be left out.

- **The log and the confirmations** are ADIF (.adi). A record needs `CALL`, `QSO_DATE`, `TIME_ON`, `MODE`, and `BAND` or `FREQ`. `FREQ` is in MHz. In both files `CALL` is the other station, as in a confirmation service's download.
- **A header** is optional, and its places are never credited. A file is refused if any value, even a comment, takes in part or all of an `<EOH>`. But a header with no `<EOH>` can't be told from a record, so its state, zone or grid is taken as the next record's.
- **A length may not stop short.** In any record of either file, a field that's read is refused if a letter, digit or slash comes straight after its value, as in `<CQZ:1>14`. Skipped fields aren't checked for that, and nor are values with characters beyond ASCII, since loggers count those in two ways. Anything else may follow a value, so `<STATE:3>New York` is read as the state NEW.
- **Angle brackets are plain text** anywhere in a file if the name before the colon has no letter or has a space, as in `<14:30>` and `<at 9:45>`. In a header, so is any name without a length, such as `<band>` or `<EOR>`, except `<EOH>`. Other text can't be told from a field, so `<page:3>` in a comment can stop the report, and a whole record that's quoted in a header is read as a record.
- **A record's places** are optional, in either file, and case doesn't matter. `STATE` is one to three letters or digits, `CQZ` is a number from 1 to 40, and `GRIDSQUARE` begins with two letters from A to R and two digits. They're shown as `WA`, `Zone 05` and `FN31`. Any other value is taken as absent.
- **A confirmation** is a record with Y or V in one of its marks, `QSL_RCVD`, `LOTW_QSL_RCVD` and `EQSL_QSL_RCVD`, unless Y in `SWL` or `APP_EQSL_SWL` flags it as a listener's report. Other records are passed over, so a logger's export can serve as both files. A file of confirmations that has records, and no mark in any of them, is refused.
- **A listener's report in the log** has Y in one of the same two flags, in either case. It's passed over, and is never counted, paired or shown.
- **A territory table** is CSV, with a header that names the columns `match,territory,from,to`. A match is a prefix such as `KH6`, or an exception such as `=KH6XX`. An empty territory means that it counts for none.
- **A prefix may end in `?`s,** each of which stands for any one letter. So `J?` covers JA1AAA but not J28AA, and `KG4?`, `KG4??` and `KG4???` tell KG4A, KG4AB and KG4ABC apart. Of the prefixes that fit on the day, the longest wins, counting each `?`, and then the one with fewer, so `JW` beats `J?`.
- **The awards** are a JSON list. An award has a `name` and `categories`, and may be limited by `from`, `to` and `territories`. A category has a `name` and the number of places `needed`, and may be limited by `bands` and `modes` (`cw`, `phone`, `digital`, `image`). An award is earned when all its categories are complete.
- **An award `counts`** `"territories"` (the default), `"states"`, `"zones"` or `"grids"`. One for states has to list `territories`, since codes repeat between countries. The last three kinds may list `places`, such as `["WA", "OR"]` or `["5", "14"]`, and then only those count.

A state, zone or grid is credited only if the contact's own confirmation gives it. The log's values are used just for leads, and for the section "Confirmed without the place", which lists the cards that are worth having corrected. **A logger's export, given as confirmations, is taken at its word.** If the logger guessed a state, zone or grid in a record that it marks as confirmed, that guess is credited. If the real card has the same time to the second and disagrees, neither is. If the card's time differs, the export's record is closer to the log and wins, so the card's places aren't used.

A call sign can't settle what its suffix means. A suffix of two letters names a place only if the tables list those very letters as a prefix on that day, so W1AW/DL is in Germany, and DL1ABC/FF has no territory. A `?` doesn't list them, so W1AW/JA needs a row for `JA`, though `J?` covers JA/W1AW. That rule doesn't reach a suffix of one letter: LU1ABC/F, in a province of Argentina, counts for France unless it has an exception.

A confirmation from another form of the call sign is shown as a near match, and confirms nothing. Forms have the same home call, which is the part that's left when suffixes such as /P, /4 and /MM are set aside. Of two parts that look alike, as in VP2E/W1AW, it's the one that the tables don't list as a prefix on the contact's day, and a row with `?` lists neither. If they list both or neither, the shapes alone decide: VP9X/W3DEF is then a form of W3DEF and of KH6/W3DEF, but not of ZK1A/W3DEF.

[NOTES.md](NOTES.md) has the finer rules.

## The library

Only src/main.stet touches files. `assessment.assess` takes plain values, which you can read from the formats above or build yourself. From a module in src/:

```stet
import ./adif
import ./assessment
import ./awards
import ./territory_table

pub fn earned(log: Str, confirmations: Str, prefixes: Str, conditions: Str) -> List<Text> {
  found = assessment.assess(
    adif.read_log(log),
    adif.read_confirmations(confirmations),
    territory_table.read(prefixes),
    awards.read(conditions),
  )

  found.standings.filter(each => each.is_earned()).map(each => copy each.award.name)
}
```

The result also has `pairing`, `near_matches`, `corrections`, `leads` and `unplaced`. A category's `credits` and `missing`, and a lead's `places`, have the names that the report shows. To give a record places yourself, write `places.Places(state: "WA", zone: "3", grid: "CN87")`. An `Entry` for `Atlas.add` has a `patterns.Pattern`, such as `"KG4??"`. For one step alone, call `calls.whereabouts`, `Atlas.locate` or `pairing.pair_up`.

## What's proved

These hold for every input, whenever the library returns an answer. They start from the values that it's given, and end at the values that it returns, so they don't cover reading files or printing.

**Pairing**

Records are copies of one confirmation only if they have the same call sign, band, mode group and time, to the second. Two services' records of one contact, at 12:00:00 and 12:00:15, are two confirmations, and can validate two contacts.
- One confirmation validates at most one contact, however many copies of it are supplied.
- It gives every place that any of its copies gives. But if two copies disagree on the state, the zone or the grid, it gives none of that kind.
- A contact is only paired with a confirmation that agrees with it: they have the same call sign, band and mode group, and times within the tolerance. Their places play no part in agreeing. That places never sway the choice between equally good pairings is only tested.
- Each entry of the log is in just one pair, or else is unconfirmed. Each confirmation is in just one pair, or else is left over.
- No other pairing confirms more contacts, or as many with clock differences that add up to less. So no contact goes unconfirmed while a confirmation that agrees with it is left over.

**Territories**

Taking a portable call sign apart is only tested: which suffixes are notes such as /P, which part names the place, whether that's a two-letter suffix, whether two parts look alike, and what a lone digit such as /9 does. So it isn't proved that a portable station gets the right territory, only that the tables are rightly applied to the part that's picked.
- The tables hold just the rows that were added, and a refused row leaves them unchanged. No prefix in them has a slash, and no exception has a `?`.
- They never put one prefix or exception in two territories on one day, and the order of their rows never changes a territory.
- They never have two alike spellings of a territory. That names are alike when they differ only in case, spacing or unseen characters is only tested.
- The row that decides is in the tables. Here and below, only the rows that are in force on the day count.
- An exception beats every prefix, for its own call sign and for that call sign with notes added at the end. If both 3D2AG and 3D2AG/P have one, 3D2AG/P goes by its own. An exception covers no other form, so one for W1AW/KH6 doesn't cover KH6/W1AW.
- Otherwise the part that names the place goes by the longest prefix that fits it, and of two as long, by the one with fewer `?`. In tables without `?`, that's simply the longest prefix that the part begins with.
- A `?` stands for just one letter from A to Z, and never for a digit or for nothing.
- If the part is a two-letter suffix, as in W1AW/DL, a prefix decides just when it's those very letters. So the suffix never earns a place by its first letter alone, through `F` or `F?`.
- If two parts look alike, as in VP2E/K1A, a prefix decides just when one of them, and not the other, is listed letter for letter. A row with `?` never chooses between them.

**Credits**
- Every credit has a contact in the log and a confirmation that agrees with it. A credited territory is the one that's found for that call sign on the contact's own date.
- A state, zone or grid is only credited when the confirmation that validates the contact gives it. Nothing checks that it lies in the contact's territory, but a contact with no territory never brings a state or a zone.
- A category is credited with just the places that confirmed contacts bring, if they meet its conditions, and each credit shows the earliest such contact. If the award lists `places`, only those count, and those without a credit are missing.
- A place's name counts once in a category. That `wa` and `WA`, or zones `5` and `05`, get one name is only tested. Other spellings count twice, as the states `1` and `01` do, or Curaçao and Curacao.
- If a contact has a territory, and a confirmation that agrees with no other contact, its territory is credited in every category that counts territories and whose conditions it meets.
- An award is earned exactly when each of its categories has the number needed.
- An assessment is refused just when an award names a territory that no row of the tables has.

**The rest of an assessment**
- A near match is for an unconfirmed contact. Its confirmation is left over and differs in just the way that's shown, or else agrees but validates another contact. Whether two call signs share a home call or differ by one slip is only tested.
- Every unconfirmed contact that has a near match is shown with its likeliest: the first kind in NOTES.md's order, and then the closest in time.
- The leads ("Worth confirming") have just the unconfirmed contacts that would bring a new place to a category that's still short, going by the places in the log. Each names just the places, awards and categories that would advance, and says rightly whether it would earn each award.
- Leads are in order of awards advanced, awards earned, categories advanced and the text of their places.
- The corrections ("Confirmed without the place") are just the places in the log that a contact's confirmation doesn't give, and that would advance an award. Each says what the confirmation gives instead.
- The contacts that are shown with no territory are just those that have none on their own dates.

## What's only tested

- Interpreting portable call signs, and the lists of bands and modes. Those lists haven't been compared with the ADIF standard.
- That the order of the records doesn't matter, and which of two equally good pairings is chosen.
- That contacts which would bring the same credits make one lead, latest first, and the order of the near matches, of the corrections and of the contacts with no territory. Also that each entry of the log has a correction just once.
- Which values fit a state, a zone or a grid, and the names that they get.
- Which records are contacts and which are confirmations, by their marks and listeners' flags. `assess` takes every entry of the log that it's given as a contact, and every confirmation as received.
- Reading the files, the command's options, and printing the report, including the word EARNED.
- Whole assessments are also compared with a simple model that tries every pairing, on small logs where confirmations compete and go wrong. Another model checks credits, leads and corrections for every kind of place, a third checks which prefix decides, in drawn and shuffled tables, and a fourth checks which call signs are forms of one another.
- Size: a test runs 300,000 contacts, and another every grid square there is. Measured by hand, two million contacts took 5 to 6 seconds and 870 MB, with or without `?` in the table. Time also grows with the awards: 300,000 mostly unconfirmed contacts took 30 to 40 seconds for 1,100 categories that each list 170 territories.

## What's checked at run time

A call sign, the place of a prefix's `?`s, a range of dates, a tolerance and an award's conditions are checked as they're read or built. Some indexes and sums are guarded and not proved, so a bug in one would stop the run and not give a wrong answer.
