# The sun has gone out, and somebody has to carry the lanterns from town to town.
game Lanternfall

bonus training stacks
bonus armor largest
bonus vigor largest
bonus light largest

stat Might base 1
stat Grace base 1
stat Spark base 1
stat Health base 6
  adds Might
stat Attack
  adds Might
stat Defense base 10
  adds Grace

levels
  max 10
  at 1: allows 1 origin
  every 2 from 1: allows 1 knack
  allows 1 skill
  from 2: allows 1 retraining
  every 4: gives +1 to Attack, Defense

# Classes

class Warden
  gives +6 to Health
  gives +1 training to Attack
  every 3 from 1: gives +1 armor to Defense
  every 2 from 1: allows 1 combat

class Wickseer
  gives +3 to Health
  every 2: gives +1 light to Spark
  allows 1 rite

class Gloamrunner
  gives +4 to Health
  every 2: gives +1 training to Attack
  allows 1 skill
  every 2: allows 1 knack

class Dawnblade
  max 3
  needs level 5
  needs Sweeping-Arc
  needs Kindle or Spark >= 3
  gives +5 to Health
  gives +1 light to Attack, Defense
  at 2: allows 1 combat

# Skills

skill Athletics
  adds Might
skill Stealth
  adds Grace
skill Lanternlore
  adds Spark

all skill
  max 4
  at 2: needs level 2
  at 3: needs level 4
  at 4: needs level 7

# Origins

talent Hillborn: origin
  gives +1 to Might
talent Fenborn: origin
  gives +1 to Grace
talent Beaconborn: origin
  gives +1 to Spark

all origin
  permanent

# Knacks

talent Porter's-Back: knack
  gives +1 vigor to Might
talent Giant's-Grip: knack
  needs Athletics 2
  gives +2 vigor to Might
talent Tough: knack
  max 3
  gives +3 to Health
talent Soft-Step: knack
  needs Stealth >= 3
  gives +2 training to Stealth
talent Night-Eyes: knack
  excludes Halo
  gives +1 to Grace

# Combat talents

talent Shield-Wall: combat
  gives +2 armor to Defense
talent Cleave: combat
  needs Might >= 3
  gives +1 training to Attack
talent Sweeping-Arc: combat
  needs Cleave
  needs Attack >= 6
  gives +1 training to Attack
talent Battle-Fury: combat
  needs Might >= 4
  gives +2 to Might

# Rites

talent Kindle: rite
  needs Lanternlore
  gives +1 light to Attack
talent Halo: rite
  needs Kindle
  needs Spark >= 2
  gives +2 light to Defense
talent Ember-Ward: rite
  needs Wickseer 2
  gives +3 armor to Defense
