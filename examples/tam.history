# A legal character of Saltmarch. Broad-Back raises Might's modifier, and so earns Boathook.
character Tam Eelby

start Might 15, Grace 12, Wits 9
start Luck 4

level 1 Bargehand
  pick talent: Broad-Back
  pick skill: Poling
level 2 Bargehand
  pick talent: Boathook
  pick skill: Haggling
