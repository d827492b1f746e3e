fn power(first: Str, last: Str) -> Power {
  Power {
    signed_by: "Cy",
    valid_from: Date.read(first) else panic("that's a date"),
    valid_through: Date.read(last) else panic("that's a date"),
    recorded: Stamp { by: "sy", at: Moment.epoch() },
  }
}

fn at(text: Str) -> Moment { time.parse(text) else panic("that's a time") }

test "a power covers all of its first and last days, and no more" {
  march = power("2027-03-01", "2027-03-31")
  expect march.standing(at("2027-02-28T23:59:59.999Z")) == :not_yet_valid
  expect march.standing(at("2027-03-01T00:00:00Z")) == :in_force
  expect march.standing(at("2027-03-31T23:59:59.999Z")) == :in_force
  expect march.standing(at("2027-04-01T00:00:00Z")) == :expired
}

expect power("2027-03-01", "9999-12-31").standing(at("9999-12-31T23:59:59Z")) == :in_force

test "a revoked power stays revoked if the clock is set back" {
  revoked = Stamp { by: "sy", at: at("2027-03-20T00:00:00Z") }
  march = Power { ..power("2027-03-01", "2027-03-31"), revoked }
  expect march.standing(at("2027-03-10T00:00:00Z")) == :revoked
}
