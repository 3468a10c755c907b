import ./helpers { date, difference }

const visio = difference("+Visio")
const march = Exception { allows: visio, from: date("2027-03-01"), until: date("2027-03-31") }

test "an exception counts from its first day through its last" {
  expect verdict(visio, [march], date("2027-02-28")) == :unexcused
  expect verdict(visio, [march], date(each("2027-03-01", "2027-03-31"))) == :excused(march)
  expect verdict(visio, [march], date(each("2027-04-01", "9999-03-15"))) == :expired(march)
}

test "an exception allows just one change of one product" {
  other = each(
    difference("-Visio"),
    difference("+Project"),
    software.extra(software.unrecognized("Visio")),
  )
  expect verdict(other, [march], date("2027-03-15")) == :unexcused
}

test "a renewal counts once it begins, and not in the gap before it" {
  may = Exception { allows: visio, from: date("2027-05-01"), until: date("2027-05-31") }
  granted = each([march, may], [may, march])
  expect verdict(visio, granted, date("2027-04-15")) == :expired(march)
  expect verdict(visio, granted, date("2027-05-15")) == :excused(may)
  expect verdict(visio, granted, date("2027-06-15")) == :expired(may)
}
