10 contacts, 6 confirmed. 3 confirmations left over.

Awards
  Four Places: EARNED
    Mixed: 4 of 4
  Two Bands: not yet
    40m: 1 of 2
    20m: 3 of 2
  Pacific 2024: not yet
    CW: 0 of 2

Contacts that count for no territory
  G4CCC/MM 2024-03-03 10:00 20m phone: no territory (at sea or in the air)
