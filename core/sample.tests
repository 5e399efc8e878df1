// A unit table that the tests share.

import ./unit_table { PrefixRow, Rows, SubstanceRow, UnitRow }

pub fn base(name: Str, spelling: Str, dimension: Str, prefixes: [Text] = []) -> UnitRow {
  UnitRow { name, spellings: [spelling], dimension, prefixes }
}

pub fn defined(name: Str, spellings: [Text], definition: Str, prefixes: [Text] = []) -> UnitRow {
  UnitRow { name, spellings, definition, prefixes }
}

pub fn substance(name: Str, spelling: Str) -> SubstanceRow {
  SubstanceRow { name, spellings: [spelling] }
}

pub fn sample_rows_with(units: [UnitRow], substances: [SubstanceRow] = []) -> Rows {
  var rows = sample_rows()
  rows.units.extend(units)
  rows.substances.extend(substances)
  rows
}

pub fn sample_rows() -> Rows {
  large: List<Text> = ["kilo", "mega", "giga"]
  Rows {
    prefixes: [
      PrefixRow { name: "milli", spellings: ["m"], size: "0.001" },
      PrefixRow { name: "kilo", spellings: ["k", "kilo"], size: "1000" },
      PrefixRow { name: "mega", spellings: ["M"], size: "1e6" },
      PrefixRow { name: "giga", spellings: ["G"], size: "1e9" },
    ],
    units: [
      base("kilogram", "kg", "mass"),
      base("metre", "m", "length", ["kilo"]),
      base("second", "s", "time"),
      base("joule", "J", "energy", large),
      defined("gram", ["g"], "0.001 kg", ["milli", "kilo"]),
      defined("tonne", ["t", "tonne", "tonnes", "metric ton", "ton"], "1000 kg", large),
      defined("pound", ["lb"], "0.45359237 kg"),
      defined("short ton", ["short ton", "ton"], "2000 lb", ["kilo"]),
      defined("long ton", ["long ton", "ton"], "2240 lb"),
      defined("mile", ["mi"], "1609.344 m"),
      defined("litre", ["L"], "0.001 m3", ["milli"]),
      defined("hour", ["h"], "3600 s"),
      defined("minute", ["min"], "1/60 h"),
      defined("year", ["yr"], "8766 h"),
      defined("watt", ["W"], "1 J/s", large),
      defined("watt-hour", ["Wh"], "1 W h", large),
      defined("million", ["million"], "1,000,000"),
      defined("percent", ["%", "per cent"], "0.01"),
      defined("ppm by mass", ["ppmw", "ppm"], "1 mg/kg"),
      defined("ppm by volume", ["ppmv", "ppm"], "1 mL/m3"),
    ],
    substances: [
      SubstanceRow { name: "CO2e", spellings: ["CO2e", "CO2-eq"] },
      SubstanceRow { name: "CO2", spellings: ["CO2"] },
      SubstanceRow { name: "methane", spellings: ["CH4", "methane"] },
      SubstanceRow { name: "diesel", spellings: ["diesel"] },
      SubstanceRow { name: "steel", spellings: ["steel"] },
      SubstanceRow { name: "electricity", spellings: ["electricity"] },
    ],
  }
}
