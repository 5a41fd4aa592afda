game Tiny
bonus vigor largest
stat Might base 1
levels
  at 1: allows 2 talent
  from 2: allows 1 retraining
class Warden
  every 2: allows 1 skill
skill Climb
  adds Might
talent Strong
  gives +2 vigor to Might
talent Hardy
  gives +1 vigor to Might
talent Cleave
  needs Might >= 3
