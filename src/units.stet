// The names and measures that the whole service shares. Measures are exact decimals.

// The name of a train, a wheel, a trip, a beacon or a track. It's safe in a URL as it is.
pub type Name = Text where is_name(it), "must be 1 to 64 letters, digits, _ or -"

pub fn is_name(text: Str) -> Bool {
  1 <= text.size <= 64
    and text.bytes.all(byte => byte is 'a'..='z' | 'A'..='Z' | '0'..='9' | '_' | '-')
}

pub type Meters = Decimal(3)

// How far along its track a beacon is.
pub type Position = Meters where 0 <= it <= 1_000_000

pub type Millimeters = Decimal(2)

// Every metro wheel, steel or rubber, is well inside this range.
pub type Diameter = Millimeters where 200 <= it <= 2000

pub type PulsesPerTurn = Int where 1 <= it <= 10_000

// What a wheel's pulse counter shows, or the difference between two of its counts.
pub type Pulses = Int where 0 <= it <= 1_000_000_000_000

// Whether it's within 15,000 years of 1970, as every day that a report can be asked for is. At the
// ends of a Moment's range, days aren't 24 hours long.
pub spec fn is_datable(at: Moment) -> Bool { at.seconds().abs() <= 15_000 * 366 * 86_400 }

pub spec fn is_midnight(at: Moment) -> Bool { at.micros() % 86_400_000_000 == 0 }
