SET UTF-8

PFX U Y 1
PFX U 0 un .

PFX R Y 1
PFX R 0 re .

SFX S Y 4
SFX S y ies [^aeiou]y
SFX S 0 s   [aeiou]y
SFX S 0 es  [sxzh]
SFX S 0 s   [^sxzhy]

SFX D Y 4
SFX D 0 d   e
SFX D y ied [^aeiou]y
SFX D 0 ed  [aeiou]y
SFX D 0 ed  [^ey]

SFX G Y 2
SFX G e ing e
SFX G 0 ing [^e]
