// The boat's position fixes, which come one to a line: a time, a latitude and a longitude.
import time
import ./geo { Place }

const separators = ascii_set(", \t")

// Times are written back with the offset from UTC that they came with.
pub data Fix { time: Moment, utc_offset: time.Offset, place: Place }

// Blank lines and comments aren't fixes, so they get no line of output.
pub fn is_remark(line: [u8]) -> Bool { line.trim().is_empty() or line.trim().starts_with("#") }

pub fn parse(line: [u8]) -> Fix? {
  text = try line.utf8()
  fields = text.trim().split_in(separators).filter(field => not field.is_empty())
  [when, latitude, longitude] = fields else return none
  (timestamp, utc_offset) = time.Timestamp.parse_zoned(when) catch _ { return none }
  Fix { time: timestamp.moment(), utc_offset, place: try Place.parse(latitude, longitude) }
}

test "a fix's fields are separated by spaces, tabs or commas" {
  gap = each(" ", "\t", ",", ", ")
  expect parse("1970-01-01T06:00:00-04:00{gap}-3.5{gap}-60") == Fix {
    time: Moment.epoch() + 10h,
    utc_offset: -240,
    place: Place { latitude: -35_000_000, longitude: -600_000_000 },
  }
}

test "anything else isn't a fix" {
  expect parse(each("time,lat,lon", "2027-01-07T10:00:00 0 0", "2027-02-30T10:00:00Z 0 0")) is none
  expect parse("2027-01-07T10:00:00Z {each("0", "0 0 0", "91 0", "nan 0", "-3,5 -60,1")}") is none
  expect parse([0xff]) is none
}

expect is_remark("") and is_remark(" \t") and is_remark(" # 1 2") and not is_remark("x #")
