# Notes

## Open questions about the spec
- Can a header quote a whole record, with its lengths and its `<EOR>`? That looks just like a file with no header that's joined to one with a header, which has always been read. So for now it's a record, and it gets any place that stands before it, despite rule 14.
- Does rule 15 reach a state that's spelled out in several words? `<STATE:3>New York` looks just like the sound `<STATE:2>CT Connecticut`, so for now it earns the state NEW.

## Rules that must always hold
1. One confirmation validates at most one contact, even if I supply it twice.
2. A contact is only confirmed by a record of the same call sign, band and mode, at nearly the same time.
3. A contact's territory is the one that its call sign had on the day of the contact.
4. An exception for a call sign always beats a prefix.
5. A place of any kind counts once in each award category, however often I contacted it.
6. I get credit for every place that a confirmed contact brings, if it meets the conditions, and for no other.
7. I'm only told that I've earned an award when every one of its categories has enough places.
8. A contact is only confirmed by a record that says that a confirmation was received, and that isn't a listener's report.
9. A two-letter suffix never earns me a place by its first letter alone.
10. A state, zone or grid is only credited when the confirmation that validates the contact gives it.
11. What `STATE`, `CQZ` and `GRIDSQUARE` say never changes which contacts are confirmed.
12. A `?` in a prefix stands for just one letter, and never for a digit or for nothing.
13. The order of a table's rows never changes a territory.
14. A place in a header that ends in `<EOH>` is never credited to me.
15. A length that stops short of the end of a call sign, state, zone or grid never earns me a place.
16. A listener's report is never one of my contacts.

## Other rules
### Call signs
- A prefix may stand before or after the home call. If both parts look alike, as in VP2E/K1A, the one that the tables list as a prefix decides, and a row with `?` lists neither. If that doesn't settle it, or there are three such parts, the contact has no territory.
- A part that ends in a digit is taken for a prefix. So a home call such as JY1 or TM100 may need an exception when it's abroad: W4/JY1 has no territory, and VP2E/JY1 is looked up as JY1.
- A station away from home under an unlisted prefix has no territory, and nor has one that signs /MM, /MM1, /MM2, /MM3 or /AM, unless an exception gives it one.
- A lone digit replaces the call's whole number, so UA1ABC/9 and UA100AB/9 are looked up as UA9. A digit in a country's own prefix stays, so S51A/3 is S53 and C4A/2 is C42. The letters after the number are dropped even in the home area, so UA9XYZ/9 isn't under `UA9X` or `UA9?`. For a United States call it means the mainland.
- These suffixes don't move a station: P, M, A, B, J, R, T, LH, YL, AE, AG, KT, any word of three or more letters, and any number of two or more digits.
- A prefix may end in one or more `?`, each for any one letter from A to Z. More may follow in the call sign, so `KG4???` fits KG4ABCD too. The row is shown with its marks.
- Of the prefixes that fit on the day, the longest wins, counting each `?`, and then the one with fewer `?`. Of the exceptions, the one that keeps the most suffixes wins.
- An exception covers its call sign, with or without final notes such as /P. Any other form is another call sign, and can have its own exception. So one for KC4AAA covers neither DL/KC4AAA nor KC4AAA/4, and one for W1AW/KH6 covers neither KH6/W1AW nor W1AW/P/KH6.
- Every record is taken to be the operator's, and `STATION_CALLSIGN` isn't read, so an operator whose call signs earn separate awards has to keep separate files.

### Places
- A place is a territory in the tables, a state, a CQ zone or a grid square, and an award counts one kind. Territories whose names differ in an accent or in punctuation, such as Curaçao and Curacao, are two places.
- A state's letters are A to Z, and a zone may have any number of leading zeros. Spaces around a value are dropped, in an award's `places` too, where a place that's listed twice counts once.
- Within an award for states, one code is one place, whichever of its territories it's in. Nothing checks that a state, zone or grid lies in the contact's territory.
- A contact with no territory, for whatever reason, never brings a state or a zone. It can bring a grid, unless the award lists `territories`.

### Confirmations
- An empty mark is absent, and case doesn't matter. One Y or V is enough, whatever the other marks say, and a record is one confirmation however many it has.
- A record that isn't a confirmation isn't counted as left over, and its call sign, time, band and mode aren't checked. The same goes for a listener's report in the log, where marks mean nothing.
- Confirmations with the same call sign, band, mode group and time are one confirmation, even across files. It gives whatever places any of them gives, but none of a kind on which two disagree, however many others agree. A value that doesn't fit disagrees with nothing.
- A contact that's logged twice is two contacts.
- Two records at different times are two confirmations, even if two services sent them for one contact. The second can validate another contact with that station within the tolerance, and lends no places to the first.
- Clocks may differ by up to and including 30 minutes, unless the operator sets another tolerance.
- Call signs have to be the same, since a suffix can change the territory (3D2AG is in Fiji, and 3D2AG/P on Rotuma). A confirmation from W1AW is only a near match for a contact with W1AW/P, and so is one from G4ABC/MM for G4ABC/MM2.
- As many contacts as possible are confirmed, and then by the closest times. The order of the records doesn't matter, except between two entries of the log that differ only in their places. There their positions decide which is confirmed, and the other is judged as a lead.
- Pairing goes by times alone, and not by which contact would bring a new place. With a contact on each side of the midnight when a prefix changes hands or an award begins, the closer one gets the confirmation, or the earlier in a tie. The other is shown as a near match.

### Modes
- Records are paired and credited by mode group: CW, phone, digital or image. So there can be a digital award, but not one for RTTY alone.
- OFDM is digital, and so is PSK, BPSK, QPSK or MFSK followed by digits alone, in any case. BPSK and QPSK need at least one digit.

### The report
- A near match differs in just one way. Each unconfirmed contact shows at most one, the first of these: another portable form, the time (up to 24 hours past the tolerance), the band, the mode, one slip in the call sign, or a confirmation that agrees but validates another contact. All but the last are looked for only among the confirmations that are left over.
- Two call signs are also forms of one another if one has every part of the other that looks like a whole call, or the whole of one with no slash. That alone decides for a call sign with three parts besides its suffixes, or with two that don't look alike, so VP2E/DL2024 isn't a form of VK9X/DL2024.
- A lead is the unconfirmed contacts that would bring the same credits, latest first, and each lead is judged alone. Ties go to the one that would earn more awards, then fill more categories, and then by the text of its places, as in `Hawaii + HI + Zone 31`.
- A lead goes by the places in the log, and its heading has just those that would advance an award, in the order territory, state, zone, grid.
- "Confirmed without the place" has a line for each place in the log that the contact's confirmation doesn't give, if it would advance an award as a lead does. The lines are in order of time, call sign, band and mode, and then state, zone, grid. `--top` doesn't limit them.
- Awards or categories may share a name, and are still counted apart, so two leads can have the same heading.
- A credited place is shown with the earliest confirmed contact that brings it. An award's `places` that have no credit are shown as missing, even in a category that's complete.

### Refusals
- One bad record or row stops the run, and nothing is skipped. That includes an unknown mode or band, and a file that ends inside a record. `BAND` wins over `FREQ`.
- Each file of confirmations is judged alone for having no marks. One with no records, or only denials, is read.
- A record may not repeat a field that's read. The three marks, the two listeners' flags and the three places count as read, here and in the rules on lengths, in any record of either file.
- A length that ends inside another field is refused, unless only skipped fields are affected. One that swallows whole fields can't be noticed, unless it takes in an `<EOH>`.
- A length stops short before a letter or digit of any alphabet, or an accent, so `<STATE:2>Québec` is refused. So is `<CQZ:0>14`. A header's lengths may be short.
- A header is what stands before an `<EOH>`, back to the last record or the start of the file, so joined files may have several. It may not have a field that's read, other than a place.
- A tab or a line break in a name is a space. An unclosed `<3` at the end of a file is plain text too, but a lone `<` or `<CAL` there is a record that's cut short.
- Tables may not put one prefix or exception in two territories on the same day, or have two names that differ only in case, in the kind or number of spaces, in characters that can't be seen, or in how an accent was typed. `J?` and `JW` are different prefixes.
- A prefix may not have a slash, in a CSV table or through `Atlas.add`, since it would never apply. An exception may.
- A `?` may only end a prefix, after at least one letter or digit. It may not be in an exception, in a CSV table or through `Atlas.add`, or in a call sign.
- A state, zone or grid that doesn't fit is taken as absent, and one in a file's header is passed over.
- An award may not have an unknown field or an empty list, or name a territory that no table has. It may not count states without `territories`, or have `places` that don't fit its kind, or any if it counts territories. `counts` is in lower case.
