// A power of attorney, which is a client's dated permission for the brokerage to act for them.
import json { Json }
import time { Date }
import ./people { Name, Stamp }

// It covers whole days in UTC, including the first and the last.
pub data Power {
  signed_by: Name,
  valid_from: Date,
  valid_through: Date,
  recorded: Stamp,
  revoked: Stamp? = none,
}

pub type Standing = in_force | not_yet_valid | expired | revoked
pub Standing is Json

// The rule as a client would check it, on a calendar.
pub spec fn is_current(power: Power, now: Moment) -> Bool {
  today = now.micros().floor_div(86_400_000_000)
  power.revoked is none
    and power.valid_from.day_number() <= today <= power.valid_through.day_number()
}

pub fn Power.standing(self, now: Moment) -> Standing {
  claim (result is :in_force) == is_current(self, now)

  // This ignores the time of the revocation, so that setting the clock back can't undo one.
  if @revoked is not none { return :revoked }
  if now < @valid_from.start_of_day() { return :not_yet_valid }
  if now >= @valid_through.start_of_day() + 24h { return :expired }
  :in_force
}
