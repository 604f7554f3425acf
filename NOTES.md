# Notes

## Rules that must always hold
1. One confirmation validates at most one contact, even if I supply it twice.
2. A contact is only confirmed by a record of the same call sign, band and mode, at nearly the same time.
3. A contact's territory is the one that its call sign had on the day of the contact.
4. An exception for a call sign always beats a prefix.
5. A place of any kind counts once in each award category, however often I contacted it.
6. I get credit for every place that a confirmed contact brings, if it meets the conditions, and for no other.
7. I'm only told that I've earned an award when every one of its categories has enough places.
8. A record only confirms a contact if it says that a confirmation was received.
9. A two-letter suffix never earns me a place by its first letter alone.
10. A state, zone or grid is only credited when the confirmation that validates the contact gives it.
11. What `STATE`, `CQZ` and `GRIDSQUARE` say never changes which contacts are confirmed.
12. A `?` in a prefix stands for just one letter, and never for a digit or for nothing.
13. The order of a table's rows never changes a territory.
14. A place in a header that ends in `<EOH>` is never credited to me, unless it stands in or before a whole record that the header quotes. Such a record is a record, and the header only begins after it.
15. A length that cuts a call sign, state, zone or grid just before a letter, digit or slash never earns me a place. One that stops before anything else is taken at its word, so `<STATE:3>New York` is the state NEW.
16. A listener's report is never one of my contacts, and never confirms one.

## Other rules
These are the rules that neither SPEC.md nor README.md gives.

### Call signs
- These suffixes are notes, and don't move a station: P, M, A, B, J, R, T, LH, YL, AE, AG, KT, any word of three or more letters, and any number of two or more digits.
- A station has no territory if it's away from home under an unlisted prefix, or signs /MM, /MM1, /MM2, /MM3 or /AM. Nor has it if the tables can't tell two look-alike parts apart, or if it has three parts besides its notes. An exception can give any of these a territory.
- A part that ends in a digit is taken for a prefix. So a home call such as JY1 or TM100 may need an exception when it's abroad: W4/JY1 has no territory, and VP2E/JY1 is looked up as JY1.
- A lone digit replaces the call's whole number, so UA1ABC/9 and UA100AB/9 are looked up as UA9. A digit in a country's own prefix stays, so S51A/3 is S53 and C4A/2 is C42. The letters after the number are dropped even in the home area, so UA9XYZ/9 isn't under `UA9X` or `UA9?`. For a United States call it means the mainland.
- Only final notes are dropped in looking for an exception, and the exception that keeps the most of them wins. So one for KC4AAA covers neither DL/KC4AAA nor KC4AAA/4, and one for W1AW/KH6 doesn't cover W1AW/P/KH6.
- Two call signs are also forms of one another if one has every part of the other that looks like a whole call, or the whole of one with no slash. That alone decides for a call sign with three parts besides its suffixes, or with two that don't look alike, so VP2E/DL2024 isn't a form of VK9X/DL2024.
- Every record is taken to be the operator's, and `STATION_CALLSIGN` isn't read, so an operator whose call signs earn separate awards has to keep separate files.

### Places
- A state's letters are A to Z, and a zone may have any number of leading zeros. Spaces around a value are dropped, in an award's `places` too, where a place that's listed twice counts once. A value that doesn't fit disagrees with nothing when copies of a confirmation are pooled.
- Within an award for states, one code is one place, whichever of its territories it's in.
- A contact with no territory can bring a grid, unless the award lists `territories`.

### Pairing
- An empty mark is absent, and case doesn't matter. One Y or V is enough, whatever the other marks say, and a record is one confirmation however many it has. Marks mean nothing in the log.
- A record that's passed over, in either file, isn't counted as left over, and its call sign, time, band and mode aren't checked.
- A contact that's logged twice is two contacts. If the two entries differ only in their places, their positions decide which is confirmed, and the other is judged as a lead. The order of the records matters nowhere else.
- Pairing goes by times alone, and not by which contact would bring a new place. With a contact on each side of the midnight when a prefix changes hands or an award begins, the closer one gets the confirmation, or the earlier in a tie. The other is shown as a near match.
- OFDM is digital, and so is PSK, BPSK, QPSK or MFSK followed by digits alone, in any case. BPSK and QPSK need at least one digit.

### The report
- A near match in time may be up to 24 hours past the tolerance.
- Each lead is judged as if no other were confirmed. Its heading has its places in the order territory, state, zone, grid, as in `Hawaii + HI + Zone 31`.
- The lines of "Confirmed without the place" are in order of time, call sign, band and mode, and then state, zone, grid. `--top` doesn't limit them.
- Awards or categories may share a name, and are still counted apart, so two leads can have the same heading.
- An award's `places` that have no credit are shown as missing even in a category that's complete.

### Reading ADIF
- An unknown mode or band is a bad record, and so is one that the file ends inside. `BAND` wins over `FREQ`.
- Each file of confirmations is judged alone for having no marks. One with no records, or only denials, is read.
- A record may not repeat a field that's read. The three marks, the two listeners' flags and the three places count as read, here and in the rules on lengths, in any record of either file.
- A length that ends inside another field is refused, unless only skipped fields are affected. One that swallows whole fields can't be noticed, unless it takes in an `<EOH>`.
- A length stops short before a letter or digit of any alphabet, or an accent, so `<STATE:2>Québec` is refused. So is `<CQZ:0>14`. A header's lengths may be short.
- A header is what stands before an `<EOH>`, back to the last record or the start of the file, so joined files may have several. It may not have a field that's read, other than a place.
- A tab or a line break in a name is a space. An unclosed `<3` at the end of a file is plain text, but a lone `<` or `<CAL` there is a record that's cut short.

### Reading tables and awards
- A `?` may only end a prefix, after at least one letter or digit, and may not be in a call sign. `J?` and `JW` are different prefixes, so they never contradict each other. An exception may have a slash.
- Two names of a territory are also alike, and so refused, if they differ only in how an accent was typed.
- An award may not have an unknown field, an empty list, or `places` that don't fit its kind. `counts` is in lower case.
