# Radio Award Credits

Radio amateurs earn awards for making contact with many different places, but a contact only counts once the other station has confirmed it. This program matches your log with the confirmations that you've received, and tells you which awards you've earned for territories, states, CQ zones and grid squares. It also shows why a confirmation failed to match, and which confirmations are most worth asking for. It's a library, with a small command that drives it.

## Running it

You give the command four files: your log, your confirmations, a table of territories and the awards' conditions. [sample/](sample) has one of each. Run these from the project's top folder:

    stet build -o tmp/credits
    tmp/credits report -l sample/log.adi -c sample/confirmations.adi -t sample/territories.csv -a sample/awards.json

The second line prints this report:

    10 contacts, 6 confirmed. 3 confirmations left over.

    Awards
      Four Places: EARNED
        Mixed: 4 of 4
      Two Bands: not yet
        40m: 1 of 2
        20m: 3 of 2
      Pacific 2024: not yet
        CW: 0 of 2

    Near matches that failed
      JA1AAA 2024-03-02 08:00 40m cw: the confirmation is for 2024-03-02 17:00
      VK2BBB 2024-03-02 09:30 20m phone: the confirmation is for 15m
      F5DDD/P 2024-03-03 11:00 40m phone: the confirmation is from F5DDD, another form of the call sign

    Worth confirming
      Hawaii advances 2 awards: Two Bands (40m; earns it), Pacific 2024 (CW)
        W1AW/KH6 2024-03-02 05:00 40m cw
      Japan advances 2 awards: Two Bands (40m; earns it), Pacific 2024 (CW)
        JA1AAA 2024-03-02 08:00 40m cw
      France advances 1 award: Two Bands (40m; earns it)
        F5DDD/P 2024-03-03 11:00 40m phone

    Contacts that count for no territory
      G4CCC/MM 2024-03-03 10:00 20m phone: no territory (at sea or in the air)

These options change the report:
- `--places` lists each credited place with the earliest contact that brings it, and the places that an award lists and you still lack.
- `--tolerance 10m` sets how far two stations' clocks may differ. By default they may differ by up to and including 30 minutes.
- `--top 20` shows more than the first ten leads under "Worth confirming".

You may repeat `-l`, `-c` and `-t` to give several files, but a second value for any other option is refused. One bad record or row stops the run with a message, and is never skipped. The exit code is then 2, and it's 3 if output was lost.

You can also ask for one call sign's territory on a day. This prints `DL/W1AW/P: Germany (prefix DL)`, which ends with the table's row that decided:

    tmp/credits locate DL/W1AW/P --on 2024-03-01 -t sample/territories.csv

## Reading the report

**The first line** counts your contacts, those of them that are confirmed, and the confirmations that validate no contact. A confirmation validates a contact if it has the same call sign, band and mode group, and its time is within the tolerance. The groups are CW, phone, digital and image. Any section below that would be empty is left out.

**Awards** says whether each award is earned. Under it, each category shows how many places you have and how many it needs.

**Near matches that failed** lists the unconfirmed contacts for which a confirmation differs in just one way. Each shows the first of these that it has: another form of the call sign, another time, another band, another mode, one slip in the call sign, or a confirmation that agrees but validates another contact. All but the last are looked for only among the confirmations that are left over. A near match confirms nothing.

**Confirmed without the place** lists the cards that are worth having corrected. Your log has a state, zone or grid that would advance an award, and the contact's confirmation gives another or none. The sample has no such card, but a line looks like this:

    W7AAA 2024-03-01 10:00 20m cw: the log has WA, but the confirmation gives OR

**Worth confirming** lists the leads, with those that would advance the most awards first. A lead is the unconfirmed contacts that would all bring the same credits, latest first, so one confirmation among them is enough. Its heading names the new places and the awards and categories that they'd advance, and says "earns it" if that would complete an award.

**Contacts that count for no territory** lists the contacts that the tables put nowhere, whether or not they're confirmed, and says why.

## Writing the files

All dates and times are in UTC. A range of dates includes both ends, and either may be left out.

### The awards

The awards are a JSON list:

```json
[
  {"name": "Four Places", "categories": [{"name": "Mixed", "needed": 4}]},
  {
    "name": "Northwest",
    "counts": "states",
    "territories": ["United States"],
    "places": ["WA", "OR", "ID"],
    "from": "2024-01-01",
    "categories": [{"name": "40m CW", "needed": 3, "bands": ["40m"], "modes": ["cw"]}]
  }
]
```

- An award has a `name` and `categories`, and is earned when all its categories are complete. It may be limited to the days `from` one date `to` another, and to some `territories` that your tables name.
- A category has a `name` and the number of places `needed`. It may be limited by `bands`, and by `modes`, which are `cw`, `phone`, `digital` and `image`. So there can be a digital award, but not one for RTTY alone.
- An award `counts` one kind of place: `"territories"` (the default), `"states"`, `"zones"` or `"grids"`. One for states has to list `territories`, since codes repeat between countries.
- An award for states, zones or grids may list `places`, such as `["WA", "OR"]` or `["5", "14"]`, and then only those count. One for territories may not.

### The territory table

The table is CSV, and begins with a header that names its four columns. The sample's table is made up, and no real prefix list comes with the program.

```csv
match,territory,from,to
KH6,Hawaii,,
=KH6XX,United States,2020-01-01,
OK,Czechoslovakia,,1992-12-31
OK,Czechia,1993-01-01,
J?,Japan,,
```

- A match is a prefix such as `KH6`, or an exception for one call sign such as `=KH6XX`. An exception always beats a prefix. An empty territory means that the match counts for none.
- A prefix may end in wildcards, each a `?` that stands for any one letter. So `J?` covers JA1AAA but not J28AA, and `KG4?`, `KG4??` and `KG4???` tell KG4A, KG4AB and KG4ABC apart. More may follow in the call sign, so `KG4???` covers KG4ABCD too.
- Of the prefixes that fit on the day of the contact, the longest wins, counting each wildcard, and then the one with fewer, so `JW` beats `J?`.
- A portable station's prefix may stand before or after its home call, so KH6/W1AW and W1AW/KH6 are both in Hawaii.
- The tables are refused if they put one match in two territories on the same day, or have two names for a territory that differ only in case, spacing or unseen characters. So is a prefix with a slash, or an exception with a wildcard.

### The log and the confirmations

Both are ADIF (.adi) files, as logging programs and confirmation services export them. In both, `CALL` is the other station.

    <CALL:4>W1AW <QSO_DATE:8>20240301 <TIME_ON:4>1200 <BAND:3>20m <MODE:2>CW <STATE:2>CT <QSL_RCVD:1>Y <EOR>

- A record needs `CALL`, `QSO_DATE`, `TIME_ON`, `MODE`, and either `BAND` or `FREQ` in MHz.
- A confirmation is a record with Y or V in one of its marks, which are `QSL_RCVD`, `LOTW_QSL_RCVD` and `EQSL_QSL_RCVD`. Other records are passed over, so a logger's export can serve as both files. A file of confirmations that has records, and no mark in any of them, is refused.
- A listener's report has Y or y in `SWL` or `APP_EQSL_SWL`. It's passed over in both files, and is never counted, paired or shown.
- A record may give places, in any case. `STATE` is one to three letters or digits, `CQZ` is a number from 1 to 40, and `GRIDSQUARE` begins with two letters from A to R and two digits. They're shown as `WA`, `Zone 05` and `FN31`. Any other value is taken as absent.
- A state, zone or grid is credited only if the contact's own confirmation gives it. The log's values are used just for "Worth confirming" and "Confirmed without the place".
- Confirmations with the same call sign, band, mode group and time, to the second, are copies of one, even across files. Two services' records of one contact, at 12:00:00 and 12:00:15, are two confirmations. They can validate two contacts, and neither lends its places to the other.

## Limits

### What's credited

- **A logger's export, given as confirmations, is taken at its word.** If the logger guessed a state, zone or grid in a record that it marks as confirmed, that guess is credited. If the real card has the same time to the second and disagrees, neither is. If the card's time differs, the export's record is closer to the log and wins, so the card's places aren't used.
- **An old download cancels a corrected card.** If both are for the same second and give different places, you earn neither place, and the report says that the confirmation "gives none". Drop the old one.
- **`PROP_MODE`, `DXCC` and `VUCC_GRIDS` aren't read.** So a contact over the internet is credited, a card's own territory is ignored, and a card that gives only `VUCC_GRIDS` brings no grid.

### Portable call signs

- **A call sign can't settle what its suffix means.** A suffix of two letters names a place only if the tables list those very letters as a prefix on that day, so W1AW/DL is in Germany, and DL1ABC/FF has no territory. A wildcard doesn't list them, so W1AW/JA needs a row for `JA`, though `J?` covers JA/W1AW. That rule doesn't reach a suffix of one letter: LU1ABC/F, in a province of Argentina, counts for France unless it has an exception.
- **Another form of the call sign confirms nothing,** since a suffix can change the territory: 3D2AG is in Fiji, and 3D2AG/P on Rotuma. It's shown as a near match. Forms have the same home call, which is the part that's left when suffixes such as /P, /4 and /MM are set aside.
- **Only the tables can tell two parts that look alike apart.** In VP2E/W1AW, the prefix is the one that they list on the contact's day, and the home call is the other. A row with a wildcard lists neither. If they list both or neither, the shapes alone decide what's a form: VP9X/W3DEF is then a form of W3DEF and of KH6/W3DEF, but not of ZK1A/W3DEF.

### Damaged or unusual ADIF

Each field's tag gives the length of its value, as the 4 does in `<CALL:4>W1AW`. A length can go wrong when a file is edited by hand or converted.

- **A header is optional,** and its places aren't credited. A file is refused if any value, even a comment, takes in part or all of an `<EOH>`. But a header with no `<EOH>` can't be told from a record, so its state, zone or grid is taken as the next record's.
- **A length may not stop short.** In any record of either file, a field that's read is refused if a letter, digit or slash comes straight after its value, as in `<CQZ:1>14`. Skipped fields aren't checked for that, and nor are values with characters beyond ASCII, since loggers count those in two ways. Anything else may follow a value, so `<STATE:3>New York` is read as the state NEW.
- **Angle brackets are plain text** anywhere in a file if the name before the colon has no letter or has a space, as in `<14:30>` and `<at 9:45>`. In a header, so is any name without a length, such as `<band>` or `<EOR>`, except `<EOH>`. Other text can't be told from a field, so `<page:3>` in a comment can stop the report, and a whole record that's quoted in a header is read as a record, which gets any place that stands before it.

[NOTES.md](NOTES.md) has the finer rules.

## The library

Only src/main.stet touches files. `assessment.assess` takes plain values, which you can read from the formats above or build yourself. From a module in src/:

```stet
import ./adif
import ./assessment
import ./awards
import ./territory_table

pub fn earned(log: Str, confirmations: Str, prefixes: Str, conditions: Str) -> List<Text> {
  found = assessment.assess(
    adif.read_log(log),
    adif.read_confirmations(confirmations),
    territory_table.read(prefixes),
    awards.read(conditions),
  )

  found.standings.filter(each => each.is_earned()).map(each => copy each.award.name)
}
```

The result also has `pairing`, `near_matches`, `corrections`, `leads` and `unplaced`. A category's `credits` and `missing`, and a lead's `places`, have the names that the report shows. To give a record places yourself, write `places.Places(state: "WA", zone: "3", grid: "CN87")`. An `Entry` for `Atlas.add` has a `patterns.Pattern`, such as `"KG4??"`. For one step alone, call `calls.whereabouts`, `Atlas.locate` or `pairing.pair_up`.

## What's proved

These hold for every input, whenever the library returns an answer. They start from the values that it's given, and end at the values that it returns, so they don't cover reading files or printing.

**Pairing**
- One confirmation validates at most one contact, however many copies of it are supplied.
- It gives every place that any of its copies gives. But if two copies disagree on the state, the zone or the grid, it gives none of that kind, however many others agree.
- A contact is only paired with a confirmation that agrees with it: they have the same call sign, band and mode group, and times within the tolerance. Their places play no part in agreeing. That places never sway the choice between equally good pairings is only tested.
- Each entry of the log is in just one pair, or else is unconfirmed. Each confirmation is in just one pair, or else is left over.
- No other pairing confirms more contacts, or as many with clock differences that add up to less. So no contact goes unconfirmed while a confirmation that agrees with it is left over.

**Territories**

Taking a portable call sign apart is only tested: which suffixes are notes such as /P, which part names the place, whether that's a two-letter suffix, whether two parts look alike, and what a lone digit such as /9 does. So it isn't proved that a portable station gets the right territory, only that the tables are rightly applied to the part that's picked.
- The tables hold just the rows that were added, and a refused row leaves them unchanged. No prefix in them has a slash, and no exception has a `?`.
- They never put one prefix or exception in two territories on one day, and the order of their rows never changes a territory.
- They never have two alike spellings of a territory. That names are alike when they differ only in case, spacing or unseen characters is only tested.
- The row that decides is in the tables. Here and below, only the rows that are in force on the day count.
- An exception beats every prefix, for its own call sign and for that call sign with notes added at the end. If both 3D2AG and 3D2AG/P have one, 3D2AG/P goes by its own. An exception covers no other form, so one for W1AW/KH6 doesn't cover KH6/W1AW.
- Otherwise the part that names the place goes by the longest prefix that fits it, and of two as long, by the one with fewer `?`. In tables without `?`, that's simply the longest prefix that the part begins with.
- A `?` stands for just one letter from A to Z, and never for a digit or for nothing.
- If the part is a two-letter suffix, as in W1AW/DL, a prefix decides just when it's those very letters. So the suffix never earns a place by its first letter alone, through `F` or `F?`.
- If two parts look alike, as in VP2E/K1A, a prefix decides just when one of them, and not the other, is listed letter for letter. A row with `?` never chooses between them.

**Credits**
- Every credit has a contact in the log and a confirmation that agrees with it. A credited territory is the one that's found for that call sign on the contact's own date.
- A state, zone or grid is only credited when the confirmation that validates the contact gives it. Nothing checks that it lies in the contact's territory, but a contact with no territory never brings a state or a zone.
- A category is credited with just the places that confirmed contacts bring, if they meet its conditions, and each credit shows the earliest such contact. If the award lists `places`, only those count, and those without a credit are missing.
- A place's name counts once in a category. That `wa` and `WA`, or zones `5` and `05`, get one name is only tested. Other spellings count twice, as the states `1` and `01` do, or Curaçao and Curacao.
- If a contact has a territory, and a confirmation that agrees with no other contact, its territory is credited in every category that counts territories and whose conditions it meets.
- An award is earned exactly when each of its categories has the number needed.
- An assessment is refused just when an award names a territory that no row of the tables has.

**The rest of an assessment**
- A near match is for an unconfirmed contact. Its confirmation is left over and differs in just the way that's shown, or else agrees but validates another contact. Whether two call signs share a home call or differ by one slip is only tested.
- Every unconfirmed contact that has a near match is shown with its likeliest: the first kind in the order that "Reading the report" gives, and then the closest in time.
- The leads ("Worth confirming") have just the unconfirmed contacts that would bring a new place to a category that's still short, going by the places in the log. Each names just the places, awards and categories that would advance, and says rightly whether it would earn each award.
- Leads are in order of awards advanced, awards earned, categories advanced and the text of their places.
- The corrections ("Confirmed without the place") are just the places in the log that a contact's confirmation doesn't give, and that would advance an award. Each says what the confirmation gives instead.
- The contacts that are shown with no territory are just those that have none on their own dates.

## What's only tested

These are covered by tests, and not by proofs.
- How portable call signs are interpreted is tested, and so are the lists of bands and modes. Those lists haven't been compared with the ADIF standard.
- Tests check that the order of the records doesn't matter, and which of two equally good pairings is chosen.
- They check that contacts which would bring the same credits make one lead, latest first, and that each entry of the log has a correction just once. They also check the order of the near matches, of the corrections and of the contacts with no territory.
- They check which values fit a state, a zone or a grid, and the names that those get.
- They check which records are contacts and which are confirmations, by their marks and listeners' flags. `assess` takes every entry of the log that it's given as a contact, and every confirmation as received.
- They cover reading the files, the command's options, and printing the report, including the word EARNED.
- Whole assessments are also compared with a simple model that tries every pairing, on small logs where confirmations compete and go wrong. Other models check the credits, leads and corrections for every kind of place, which prefix decides in drawn and shuffled tables, and which call signs are forms of one another.
- One test runs 300,000 contacts, and another every grid square there is. Measured by hand, two million contacts took 5 to 6 seconds and 870 MB, with or without wildcards in the table. Time also grows with the awards: 300,000 mostly unconfirmed contacts took 30 to 40 seconds for 1,100 categories that each list 170 territories.

## What's checked at run time

A call sign, where a prefix's wildcards stand, a range of dates, a tolerance and an award's conditions are checked as they're read or built. Some indexes and sums are guarded and not proved, so a bug in one would stop the run and not give a wrong answer.
