# Notes

## Open questions about the spec
- **How small is a small clock difference?** Up to and including 30 minutes, unless the operator sets another tolerance.
- **Does a confirmation from W1AW validate a contact with W1AW/P?** No. A suffix can change the territory (3D2AG is in Fiji, and 3D2AG/P on Rotuma), so call signs have to be the same. It's shown as a near match.
- **Does an exception for KC4AAA cover DL/KC4AAA?** No. It covers that call sign, with or without notes such as /P. A form that names another place is another call sign, and can have its own exception.
- **How fine is a mode?** Records are paired and credited by mode group: CW, phone, digital or image. So there can be a digital award, but not one for RTTY alone.

## Rules that must always hold
1. One confirmation validates at most one contact, even if I supply it twice.
2. A contact is only confirmed by a record of the same call sign, band and mode, at nearly the same time.
3. A contact's territory is the one that its call sign had on the day of the contact.
4. An exception for a call sign always beats a prefix.
5. A place counts once in each award category, however often I contacted it.
6. I get credit for every place where I have a confirmed contact that meets the conditions, and for no other.
7. I'm only told that I've earned an award when every one of its categories has enough places.
