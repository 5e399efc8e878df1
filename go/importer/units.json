{
  "prefixes": [
    {"name": "milli", "spellings": ["m", "milli"], "size": "0.001"},
    {"name": "kilo", "spellings": ["k", "kilo"], "size": "1000"},
    {"name": "mega", "spellings": ["M", "mega"], "size": "1e6"},
    {"name": "giga", "spellings": ["G", "giga"], "size": "1e9"},
    {"name": "tera", "spellings": ["T", "tera"], "size": "1e12"}
  ],
  "units": [
    {"name": "kilogram", "spellings": ["kg"], "dimension": "mass"},
    {"name": "kilowatt-hour", "spellings": ["kWh"], "dimension": "energy"},
    {"name": "metre", "spellings": ["m", "metre", "metres"], "dimension": "length", "prefixes": ["kilo"]},
    {"name": "hour", "spellings": ["h", "hour", "hours"], "dimension": "time"},
    {"name": "euro", "spellings": ["EUR", "€"], "dimension": "euros", "prefixes": ["kilo", "mega"]},

    {"name": "gram", "spellings": ["g", "gram", "grams"], "definition": "0.001 kg", "prefixes": ["milli", "kilo"]},
    {"name": "tonne", "spellings": ["t", "MT", "Mg", "tonne", "tonnes", "metric ton", "metric tons", "ton", "tons"], "definition": "1000 kg", "prefixes": ["kilo", "mega"]},
    {"name": "pound", "spellings": ["lb", "lbs"], "definition": "0.45359237 kg"},
    {"name": "short ton", "spellings": ["short ton", "short tons", "ton", "tons"], "definition": "2000 lb", "prefixes": ["kilo", "mega"]},
    {"name": "long ton", "spellings": ["long ton", "long tons", "ton", "tons"], "definition": "2240 lb", "prefixes": ["kilo", "mega"]},
    {"name": "watt-hour", "spellings": ["Wh"], "definition": "0.001 kWh", "prefixes": ["mega", "giga", "tera"]},
    {"name": "joule", "spellings": ["J"], "definition": "1/3600 Wh", "prefixes": ["kilo", "mega", "giga", "tera"]},
    {"name": "watt", "spellings": ["W"], "definition": "1 Wh/h", "prefixes": ["kilo", "mega", "giga"]},
    {"name": "mile", "spellings": ["mi", "mile", "miles"], "definition": "1609.344 m"},
    {"name": "tonne-kilometre", "spellings": ["tkm"], "definition": "1 t km"},
    {"name": "litre", "spellings": ["L", "l", "litre", "litres"], "definition": "0.001 m3", "prefixes": ["milli", "kilo", "mega"]},
    {"name": "US gallon", "spellings": ["US gal", "gal", "gallon", "gallons"], "definition": "3.785411784 L"},
    {"name": "imperial gallon", "spellings": ["imp gal", "gal", "gallon", "gallons"], "definition": "4.54609 L"},
    {"name": "day", "spellings": ["d", "day", "days"], "definition": "24 h"},
    {"name": "year", "spellings": ["yr", "year", "years"], "definition": "365 d"},
    {"name": "thousand", "spellings": ["thousand"], "definition": "1000"},
    {"name": "million", "spellings": ["million"], "definition": "1e6"},
    {"name": "percent", "spellings": ["%", "percent", "per cent"], "definition": "0.01"}
  ],
  "substances": [
    {"name": "CO2e", "spellings": ["CO2e", "CO2-e", "CO2eq", "CO2-eq", "CO2 eq", "CO2 equivalent"]},
    {"name": "CO2", "spellings": ["CO2"]},
    {"name": "CH4", "spellings": ["CH4", "methane"]},
    {"name": "N2O", "spellings": ["N2O", "nitrous oxide"]},
    {"name": "diesel", "spellings": ["diesel"]},
    {"name": "water", "spellings": ["water"]}
  ]
}
