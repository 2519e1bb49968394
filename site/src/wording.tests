const mars = parcels.terms(:marmalade)

expect [-12.4, -0.2, 3.0].map(along) == ["12° behind", "level with you", "3° ahead"]

expect [-24.0, 0.3].map(it => across(it, :kilometers))
  == ["24 million km nearer to", "just as far from"]

expect distance(15_000_000, mars, :kilometers) == "15.0 million km"
expect distance(15_000_001, mars, :kilometers) == "15.1 million km"
expect speed(2000, mars, :kilometers) == "2.00 km/s"
expect speed(2001, mars, :kilometers) == "2.01 km/s"

// Half a million miles is 0.805 million km, and a million and a half is 2.414.
expect [0.8, -0.8, 0.81, -2.41, -2.42].map(it => across(it, :miles)) == [
  "just as far from",
  "just as far from",
  "1 million mi farther from",
  "1 million mi nearer to",
  "2 million mi nearer to",
]

// A million miles and 100,000 mph are whole numbers of km and m/s, so they aren't rounded at all.
expect [0, 1, 1_609_344, 1_609_345].map(it => distance(it, mars, :miles))
  == ["0.0 million mi", "0.1 million mi", "1.0 million mi", "1.1 million mi"]

expect [0, 1, 442, 443, 44_704, 44_705].map(it => speed(it, mars, :miles))
  == ["0 mph", "10 mph", "990 mph", "1,000 mph", "100,000 mph", "100,010 mph"]

// A saved row can hold any reading.
expect distance(1 << 56, mars, :miles) == "44774513117.2 million mi"
expect speed(1 << 56, mars, :miles) == "161,188,247,221,563,930 mph"

fn number_in(figure: Str, suffix: Str) -> F64 {
  figure.strip_suffix(suffix)?.replace(",", "").to_float() else panic("that isn't a figure")
}

test "a printed figure is never under the reading, or a whole last digit over it" (
  km: u32,
  mps: u16,
  parcel: Parcel,
) {
  terms = parcels.terms(parcel)
  printed_km = number_in(distance(km, terms, :kilometers), " million km") * 1e6
  printed_mps = number_in(speed(mps, terms, :kilometers), " km/s") * 1e3
  expect 0.0 <= printed_km.round() - F64(km) < 100_000.0
  expect 0.0 <= printed_mps.round() - F64(mps) < 10.0
}

test "a figure in miles is within a last digit, and is only under a reading that meets its limit" (
  km: u32,
  mps: u16,
  parcel: Parcel,
) {
  terms = parcels.terms(parcel)
  extra_miles = number_in(distance(km, terms, :miles), " million mi") * 1e6 - F64(km) / 1.609344
  extra_mph = number_in(speed(mps, terms, :miles), " mph") - F64(mps) * 3.6 / 1.609344
  expect extra_miles.abs() < 100_000.0 and extra_mph.abs() < 10.0
  expect extra_miles > -0.001
    or (km <= terms.km and distance(km, terms, :miles) == distance(terms.km, terms, :miles))
  expect extra_mph > -0.001
    or (mps <= terms.mps and speed(mps, terms, :miles) == speed(terms.mps, terms, :miles))
}

test "in miles, a reading just within its limit reads as the limit, and one just over reads over" {
  (parcel, within, over) = each(
    (Parcel.marmalade, "9.3 million mi, 5,590 mph", "9.4 million mi, 5,600 mph"),
    (Parcel.ice, "6.2 million mi, 4,470 mph", "6.3 million mi, 4,480 mph"),
    (Parcel.sun_hat, "3.7 million mi, 6,710 mph", "3.8 million mi, 6,720 mph"),
    (Parcel.glove, "4.9 million mi, 3,350 mph", "5.0 million mi, 3,360 mph"),
    (Parcel.comb, "9.3 million mi, 4,470 mph", "9.4 million mi, 4,480 mph"),
    (Parcel.cake, "12.4 million mi, 3,350 mph", "12.5 million mi, 3,360 mph"),
  )
  terms = parcels.terms(parcel)
  written = [-1, 0, 1].map(
    extra => "{distance(terms.km + extra, terms, :miles)}, {speed(terms.mps + extra, terms, :miles)}"
  )
  expect written == [within, within, over]
}
