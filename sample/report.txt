10 contacts, 6 confirmed. 3 confirmations left over.

Awards
  Four Places: EARNED
    Mixed: 4 of 4
  Two Bands: not yet
    40m: 1 of 2
    20m: 3 of 2
  Pacific 2024: not yet
    CW: 0 of 2

Near matches that failed
  JA1AAA 2024-03-02 08:00 40m cw: the confirmation is for 2024-03-02 17:00
  VK2BBB 2024-03-02 09:30 20m phone: the confirmation is for 15m
  F5DDD/P 2024-03-03 11:00 40m phone: the confirmation is from F5DDD, another form of the call sign

Worth confirming
  Hawaii advances 2 awards: Two Bands (40m; earns it), Pacific 2024 (CW)
    W1AW/KH6 2024-03-02 05:00 40m cw
  Japan advances 2 awards: Two Bands (40m; earns it), Pacific 2024 (CW)
    JA1AAA 2024-03-02 08:00 40m cw
  France advances 1 award: Two Bands (40m; earns it)
    F5DDD/P 2024-03-03 11:00 40m phone

Contacts that count for no territory
  G4CCC/MM 2024-03-03 10:00 20m phone: no territory (at sea or in the air)
