# An illegal character. He takes Cleave one line too early, and later retrains the knack that
# everything else rests on. Battle-Fury's own bonus doesn't save it.
character Oswin Reed

level 1 Warden
  pick origin: Hillborn
  pick combat: Cleave
  pick knack: Porter's-Back
  pick skill: Athletics
level 2 Warden
  pick skill: Athletics
level 3 Warden
  pick knack: Giant's-Grip
  pick combat: Battle-Fury
  pick skill: Lanternlore
level 4 Warden
  retrain Porter's-Back to Night-Eyes
  pick skill: Stealth
level 5 Warden
  pick combat: Cleave
  pick skill: Stealth
  pick knack: Tough
level 6 Warden
level 7 Warden
  pick combat: Sweeping-Arc
  retrain Giant's-Grip to Soft-Step
  pick knack: Tough
  pick skill: Athletics
