character Ann
level 1 Warden
  pick talent: Strong, Cleave
level 2 Warden
  pick skill: Climb
  retrain Strong to Hardy
