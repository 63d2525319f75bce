// Reads the value on one line of a request. Each function returns none if it could be misread.
import lifting/plane { Coordinate, Metres, Point }
import lifting/sites { Kg, Minutes, Site }
import lifting/times { Span }

internal fn has_digit(text: Str) -> Bool { text.bytes.any(byte => byte.is_digit()) }

// Splits "1.2 T" into "1.2" and "t".
fn number_and_unit(text: Str) -> (Str, Text) {
  end = text.skip(0, number_bytes)
  (text[..end], text[end..].trim().lower_ascii())
}

const number_bytes = ascii_set("0123456789.,")

type Tonnes = Decimal(3)

// Kilograms have to be whole, since to some people "1.200 kg" means 1200.
internal fn read_weight(text: Str) -> Kg? {
  (number, unit) = number_and_unit(text)
  match unit {
    "kg" => {
      kg = try number.replace(",", "").to_int()
      if number.has(',') and number != kg.with_commas() { none } else { Kg.of(kg) }
    }
    "t" | "tonne" | "tonnes" => Kg.of((try Tonnes.read(number)).units)
    else => none
  }
}

internal fn read_load_weight(text: Str) -> Kg? {
  kg = try read_weight(text)
  if kg > 0 { kg } else { none }
}

internal fn read_duration(text: Str) -> Minutes? {
  (number, unit) = number_and_unit(text)
  count = try number.to_int()
  match unit {
    "min" | "mins" | "minute" | "minutes" => Minutes.of(count)
    "h" | "hour" | "hours" => Minutes.of(try count.checked_mul(60))
    else => none
  }
}

internal fn read_window(text: Str) -> Span? {
  Span.read(text.replace("–", "-").replace(" to ", "-"))
}

internal fn read_point(text: Str, site: Site) -> Point? {
  if site.place(text) is some(point) { return point }
  (x, y) = text.trim_chars(ascii_set("()")).cut(',')
  Point { x: try read_coordinate(x), y: try read_coordinate(try y) }
}

fn read_coordinate(text: Str) -> Coordinate? { Coordinate.of(try Metres.read(text.trim())) }
