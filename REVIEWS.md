# Reviews

## 2027-01-09, of 4b4fa8f

One bug, which stops the run with a message. No panic or slow case was found, and no wrong credit beyond the gaps below.

### What was tried
All of it was run on the built program.
- **Call signs:** about 50 plain and portable ones by hand, and 4,800 lookups in shuffled tables with `?` and dates, against a separate model. All 4,800 agreed.
- **Pairing:** 1,500 small logs with many ties, around a midnight when a prefix changes hands. The counts matched a search of every pairing. Shuffling the records and giving each confirmation twice changed no report.
- **Files:** an ADIF file cut at every byte, 3,000 damaged ones, comments and headers that look like tags, odd CSV and JSON, byte order marks, the years 0 and 9999, extreme options, a link, a folder and a full disk.
- **Size:** 200,000 contacts with right clocks, wrong clocks and a day's tolerance, 20,000 entries for one contact, and a table of over 100,000 rows. Each took under 2 seconds.

### Bug 1: a comment with a time in angle brackets stops the whole report
**Input.** This is log.adi, and every length in it is right:

    <CALL:4>W1AW <QSO_DATE:8>20240301 <TIME_ON:4>1200 <BAND:3>20m <MODE:2>CW <COMMENT:15>sked at <14:30> <EOR>

    tmp/main report -l log.adi -c sample/confirmations.adi -t sample/territories.csv -a sample/awards.json

**The right answer** is a report on one contact, as there is with `sked at (14:30)`. It's a sound record with all that README.md asks for, and a comment may hold any text. NOTES.md refuses a length that ends inside another field, but this one ends just where its value does, and the comment quotes no field that's read.

**What it did.** It printed no report, and exited with 2: `credits: log.adi: line 1: the length of COMMENT runs into another field`. The message sends her to mend a length that's right.

The same happens with `<14:30> tnx QSO` in a confirmation's `QSLMSG`, which the other station writes, and in the `NOTES` of a record that's passed over. It also happens with `SWR <1.5:1>` when no space follows the value, and with the header line `Exported <12:30>` ("the length of 12 runs into another field").

### Gaps for the owner to decide
README.md or NOTES.md allows each of these, so they aren't counted as bugs. Each was seen, and could hurt. The worst come first, and "settled" marks a rule that an earlier ticket chose.
1. **A logger's guess can beat the real card.** Give an export and a download as confirmations. The export has W1AW at 12:00 with the guess MA, and the card has 12:01 and CT. MA is credited and earns the award, and CT isn't. The only sign is "1 confirmation left over". If the export has no state, CT is still lost. That different times make two confirmations was settled before places were counted.
2. **A corrected card earns nothing beside the old one.** The log has CT, the old download MA, and the new one CT, all at 12:00. There's no credit, and the report says "the confirmation gives none", so she'd ask for the correction again.
3. **A state isn't checked against its territory.** In an award for the United States and Australia with `"places": ["WA"]`, VK6A with WA earns it. Without `places`, `XX` counts as a state, and Japan's `01` and `1` count as two. Likewise `RR73`, an FT8 sign-off that gets logged as a grid, counts as one.
4. **Some suffixes still earn a place that she never contacted.** LU1ABC/F and DL1ABC/FF123 count for France, DL1ABC/ITU150 for Italy, W1AW/R2 for Russia and DL1ABC/5W for Samoa (settled). VP2E/JY1 counts for Japan under `J?`.
5. **Some portable calls lose their real place.** KP4ABC/4, KH6ABC/6 and KL7AB/7 count for the mainland, and W1AW/YL for the United States and not Latvia. UA9XYZ is under `UA9X`, but UA9XYZ/9 is under `UA9`. An exception for W1AW/KH6 doesn't cover KH6/W1AW (settled).
6. **Shortening a table with `J?` loses W1AW/JA.** It has no territory, though the ticket calls `J?` "a prefix like any other, in portable call signs too". The report does list it. This is the open question in NOTES.md.
7. **Repeats can change an award at a midnight when a prefix changes hands** (settled). Log OK1A at 23:55 and at 00:20. Cards for 23:55 and 00:05 credit both territories, but only one if the log is given twice. Two services' records of the first contact alone, at 23:55:00 and 23:55:30, credit both.
8. **A card for her other call sign counts.** A contact made as G4A is confirmed by a card to EA8/G4A, as `STATION_CALLSIGN` isn't read.
9. **Curaçao and Curacao are two places,** and together earn an award that needs two.
10. **A length that swallows a whole field can hide a listener's flag.** A marked record with `<NOTES:10>a`, a line feed and `<SWL:1>Y` confirms its contact.
11. **One rare mode stops the report,** such as `VARA HF`, `PSK125F` or `DOMINOEX` in `MODE` (settled).
