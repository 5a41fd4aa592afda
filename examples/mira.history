# A legal character. When she gives up Giant's-Grip, Porter's-Back counts again and keeps Cleave up.
character Mira Vale

level 1 Warden
  pick origin: Hillborn
  pick knack: Porter's-Back
  pick skill: Athletics
  pick combat: Cleave
level 2 Warden
  pick skill: Athletics
level 3 Warden
  pick knack: Giant's-Grip
  pick skill: Lanternlore
  pick combat: Sweeping-Arc
level 4 Wickseer
  pick skill: Lanternlore
  pick rite: Kindle
level 5 Dawnblade
  retrain Giant's-Grip to Tough
  pick knack: Tough
  pick skill: Athletics
