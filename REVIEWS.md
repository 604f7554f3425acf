# Reviews

## 2027-01-09, of 4b4fa8f

One bug, which stops the run with a message. No panic or slow case was found, and no wrong credit beyond the gaps below.

### What was tried
All of it was run on the built program.
- **Call signs:** about 50 plain and portable ones by hand, and 4,800 lookups in shuffled tables with `?` and dates, against a separate model. All 4,800 agreed.
- **Pairing:** 1,500 small logs with many ties, around a midnight when a prefix changes hands. The counts matched a search of every pairing. Shuffling the records and giving each confirmation twice changed no report.
- **Files:** an ADIF file cut at every byte, 3,000 damaged ones, comments and headers that look like tags, odd CSV and JSON, byte order marks, the years 0 and 9999, extreme options, a link, a folder and a full disk.
- **Size:** 200,000 contacts with right clocks, wrong clocks and a day's tolerance, 20,000 entries for one contact, and a table of over 100,000 rows. Each took under 2 seconds.

### Bug 1: a comment with a time in angle brackets stops the whole report
**Input.** This is log.adi, and every length in it is right:

    <CALL:4>W1AW <QSO_DATE:8>20240301 <TIME_ON:4>1200 <BAND:3>20m <MODE:2>CW <COMMENT:15>sked at <14:30> <EOR>

    tmp/main report -l log.adi -c sample/confirmations.adi -t sample/territories.csv -a sample/awards.json

**The right answer** is a report on one contact, as there is with `sked at (14:30)`. It's a sound record with all that README.md asks for, and a comment may hold any text. NOTES.md refuses a length that ends inside another field, but this one ends just where its value does, and the comment quotes no field that's read.

**What it did.** It printed no report, and exited with 2: `credits: log.adi: line 1: the length of COMMENT runs into another field`. The message sends her to mend a length that's right.

The same happens with `<14:30> tnx QSO` in a confirmation's `QSLMSG`, which the other station writes, and in the `NOTES` of a record that's passed over. It also happens with `SWR <1.5:1>` when no space follows the value, and with the header line `Exported <12:30>` ("the length of 12 runs into another field").

### Gaps for the owner to decide
README.md or NOTES.md allows each of these, so they aren't counted as bugs. Each was seen, and could hurt. The worst come first, and "settled" marks a rule that an earlier ticket chose.
1. **A logger's guess can beat the real card.** Give an export and a download as confirmations. The export has W1AW at 12:00 with the guess MA, and the card has 12:01 and CT. MA is credited and earns the award, and CT isn't. The only sign is "1 confirmation left over". If the export has no state, CT is still lost. That different times make two confirmations was settled before places were counted.
2. **A corrected card earns nothing beside the old one.** The log has CT, the old download MA, and the new one CT, all at 12:00. There's no credit, and the report says "the confirmation gives none", so she'd ask for the correction again.
3. **A state isn't checked against its territory.** In an award for the United States and Australia with `"places": ["WA"]`, VK6A with WA earns it. Without `places`, `XX` counts as a state, and Japan's `01` and `1` count as two. Likewise `RR73`, an FT8 sign-off that gets logged as a grid, counts as one.
4. **Some suffixes still earn a place that she never contacted.** LU1ABC/F and DL1ABC/FF123 count for France, DL1ABC/ITU150 for Italy, W1AW/R2 for Russia and DL1ABC/5W for Samoa (settled). VP2E/JY1 counts for Japan under `J?`.
5. **Some portable calls lose their real place.** KP4ABC/4, KH6ABC/6 and KL7AB/7 count for the mainland, and W1AW/YL for the United States and not Latvia. UA9XYZ is under `UA9X`, but UA9XYZ/9 is under `UA9`. An exception for W1AW/KH6 doesn't cover KH6/W1AW (settled).
6. **Shortening a table with `J?` loses W1AW/JA.** It has no territory, though the ticket calls `J?` "a prefix like any other, in portable call signs too". The report does list it. This is the open question in NOTES.md.
7. **Repeats can change an award at a midnight when a prefix changes hands** (settled). Log OK1A at 23:55 and at 00:20. Cards for 23:55 and 00:05 credit both territories, but only one if the log is given twice. Two services' records of the first contact alone, at 23:55:00 and 23:55:30, credit both.
8. **A card for her other call sign counts.** A contact made as G4A is confirmed by a card to EA8/G4A, as `STATION_CALLSIGN` isn't read.
9. **Curaçao and Curacao are two places,** and together earn an award that needs two.
10. **A length that swallows a whole field can hide a listener's flag.** A marked record with `<NOTES:10>a`, a line feed and `<SWL:1>Y` confirms its contact.
11. **One rare mode stops the report,** such as `VARA HF`, `PSK125F` or `DOMINOEX` in `MODE` (settled).

## 2027-01-09, a second review, of 1d4f21b

Two new bugs: a wrong credit from a damaged header, and a near match that isn't shown. No panic or slow case was found. The code is the same as in the review above, so its findings stand, and aren't repeated.

### What was tried
- **The printed report:** 3,000 drawn logs and awards of all four kinds, with copies that disagree and names that repeat, against a separate model. Credits, missing places, corrections, leads and their order all agreed.
- **Wrong lengths:** each length in a file with a header, made to end at each byte inside each later field, in 6,069 runs. Only those that end inside `<EOH>` changed the answer (bug 1). Also lengths that are too short, and joined files.
- **Tables, awards and options:** about 70 odd ones, such as unseen characters, stray quotes, short rows, and repeated columns and keys. Also near matches between portable forms.
- **The library,** through tests that aren't committed: README.md's example, hand-built tables and awards, and drawn times, tolerances and places.
- **Size:** 50,000 contacts among 50,000 other stations' cards with a day's tolerance took 4 seconds, 200,000 with a year's took 2, and 200,000 with 310 categories of grids and every lead shown took 8.

### Bug 1: a length that runs into `<EOH>` credits the operator's own place
**Input.** This is qsl.adi. The length of `PROGRAMID` is one too many, and log.adi is just the last line.

    My cards
    <GRIDSQUARE:4>JO62 <PROGRAMID:4>Log<EOH>
    <CALL:4>W1AW <QSO_DATE:8>20240301 <TIME_ON:4>1200 <BAND:3>20m <MODE:2>CW <QSL_RCVD:1>Y <EOR>

grids.json is `[{"name": "Grids", "counts": "grids", "categories": [{"name": "Mixed", "needed": 1}]}]`.

    tmp/main report -l log.adi -c qsl.adi -t sample/territories.csv -a grids.json --places

**The right answer** is to refuse the file, or to say `Grids: not yet` and `0 of 1`, as it does with `<PROGRAMID:3>`. W1AW's card gives no grid, and NOTES.md's rule 10 credits only what the confirmation gives. NOTES.md also says that a place in a header is passed over, and that a length that ends inside another field is refused unless only skipped fields are affected.

**What it did.** It exited with 0 and no warning, printed `Grids: EARNED`, and credited `JO62  W1AW 2024-03-01 12:00 20m cw`.

A header's `STATE` and `CQZ` are credited in the same way. A sound file gets such a length when it's converted: `<PROGRAMID:10>Jörgs Log<EOH>` gives the right answer in UTF-8, and the false award once it's saved as Latin-1. It takes a header that gives a place, and only the first record gets it.

### Bug 2: some portable forms of one call sign aren't shown as near matches
**Input.** The log has VP2E/W1AW, and the only confirmation is from VK9X/W1AW, both on 2024-03-01 at 12:00, on 20m in CW. Or the log has DL2024/P, and the confirmation is from DL2024/QRP.

**The right answer** is a near match, "the confirmation is from VK9X/W1AW, another form of the call sign". The records differ only in their portable form, which is the first kind in NOTES.md, and README.md says that every contact with a near match is shown. That line does appear for VP2E/W1AW and KH6/W1AW, and for DL2024/P and DL2024.

**What it did.** It printed `1 contact, 0 confirmed. 1 confirmation left over.` and no near match, so she can't see which card failed, or why. No credit is wrong.

### More inputs for the first review's bug
Other text that looks like a tag stops the report too, with other messages. The header line `Exported, sorted by <band>` gives "the length of BAND isn't a number", and `Each record ends with <EOR>` in a log's header gives "the record has no CALL". `73 <3` after the last record gives "the record is cut short".

### Gaps for the owner to decide
README.md or NOTES.md allows each of these. Each was seen, and the worst come first.
1. **A length that's too short changes a value without a word,** as when a file is corrected by hand. `<CQZ:1>14` is credited as Zone 01, and `<CALL:4>W1AW/KH6` as the United States.
2. **A contact over the internet earns awards.** `PROP_MODE` isn't read, so records marked `ECH` (EchoLink) or `INTERNET` are credited, and an award can't leave them out.
3. **A card's own territory is ignored.** A card from KH6ABC whose `DXCC` and `COUNTRY` say United States is credited as Hawaii, unless the table has an exception. The disagreement isn't shown.
4. **A frequency in kHz can land on a real band.** With no `BAND`, a `FREQ` of 10136 (30m) is credited on 3cm, and 144174 (2m) on 2mm.
5. **A listener's report in an export spoils it as a log.** One from F-12345 stops the run, and one from DL0815 is listed under "Worth confirming" as a contact that would earn the award.
6. **A card from a grid line brings no grid,** since it gives `VUCC_GRIDS`, which isn't read. And an award's `"places": ["FN31, FN32"]`, with the inner quotes forgotten, is taken as FN31 alone.
7. **Some input that isn't understood confirms nothing, with no warning.** That's so for marks written as `Yes`, an ADIF header followed by CSV rows, a UTF-16 file joined to the end of a sound one, and one pipe given as both `-l /dev/stdin` and `-c /dev/stdin`.
8. **Another Stet program can't add the library.** `stet add` refuses the folder ("The source has no `credits.stet`"), and no file is a `pub module`. It can be called from a module in src/, as README.md says.
