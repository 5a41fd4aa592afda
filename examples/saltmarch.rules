# Smugglers in a tidal marsh. Might, Grace and Wits are bought with points, and Luck is rolled.
game Saltmarch

points 15

stat Might base 8
  starts up to 15
  costs 1, 2, 3, 4, 5, 7, 9
  modifier from 10 per 2
stat Grace base 8
  starts up to 15
  costs 1, 2, 3, 4, 5, 7, 9
  modifier from 10 per 2
stat Wits base 8
  starts up to 15
  costs 1, 2, 3, 4, 5, 7, 9
  modifier from 10 per 2
stat Luck base 1
  starts up to 6

stat Attack
  adds Might
stat Defense base 10
  adds Grace

levels
  allows 1 talent
  allows 1 skill

class Bargehand
  gives +1 to Attack

skill Poling
  adds Might
skill Haggling
  adds Wits, Luck

talent Broad-Back
  gives +1 to Might
talent Boathook
  needs Might >= 13
  needs Attack >= 5
  gives +1 to Defense
