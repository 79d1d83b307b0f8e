Weekend of Saturday 9 January 2027

MUST SIT OUT
  United, Saturday 10:00 against Rovers (league L7)
    Ana Ruiz (p1)
      banned for 3 league or cup games, 2 left: violent conduct in cup C1 on 2026-12-05
        league L3 on 2026-12-12: served
        league L5 on 2026-12-19: not counted, it was postponed
    Dana Weiss (p4)
      banned for 1 league game, 1 left: two yellow cards in league L2 on 2026-11-21
        cup C1 on 2026-12-05: not counted, the ban doesn't cover it
        league L4 on 2026-12-12: not counted, the player appeared
        league L5 on 2026-12-19: not counted, it was postponed

CHECK BEFORE THEY PLAY
  Wanderers, Sunday 13:30 against Athletic (league L8)
    No ban on file: Ida Berg (p9), Jo Mensah (p10)
      may depend on league L6 on 2026-12-19: no report has been filed
  Athletic, Sunday 13:30 against Wanderers (league L8)
    No ban on file: Gia Rossi (p7), Hana Sato (p8)
      may depend on league L6 on 2026-12-19: no report has been filed

APPEARED WHILE SUSPENDED
  Dana Weiss (p4) for United in league L4 on 2026-12-12
    was banned for 1 league game, 1 left: two yellow cards in league L2 on 2026-11-21

OVERTURNED CARDS, NOT COUNTED
  Cleo Park (p3): red card in league L3 on 2026-12-12

REPORTS TO CHASE
  league L6 on 2026-12-19, Athletic v Wanderers: no report has been filed

CLEAR TO PLAY
  United, Saturday 10:00 against Rovers (league L7)
    Eve Laurent (p5), Fay Nguyen (p6)
  Rovers, Saturday 10:00 against United (league L7)
    Bea Okafor (p2), Cleo Park (p3)
