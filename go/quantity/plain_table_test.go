package quantity

// A plain model of how a table's rows become the words that the plain reader knows.

import (
	"slices"
	"strings"
)

func (v vocabulary) add(spelling string, m meaning) {
	m.spelling = spelling
	if !slices.ContainsFunc(v[spelling], func(earlier meaning) bool {
		return earlier.isSameAs(m.word) || m.substance != "" && earlier.substance == m.substance
	}) {
		v[spelling] = append(v[spelling], m)
	}
}

// define works out a definition whose number is followed by a space, or by nothing.
func (v vocabulary) define(definition string) (w word, ok bool) {
	amount, text, _ := strings.Cut(definition, " ")
	w = word{size: rat(amount), dims: dimensions{}}
	if text == "" {
		return w, true
	}
	u, refusal := v.unit(text)
	for a, e := range u.measure() {
		if a.substance != "" || max(e.power, -e.power, e.share) > 9 {
			return w, false
		}
		w.dims[a.dimension] = e
	}
	w.size.Mul(w.size, u.size())
	return w, refusal == nil && !slices.ContainsFunc(u, func(g group) bool { return g.substance != "" })
}

// plainTable returns the table's words, or else why it has to be refused.
func plainTable(rows Rows) (v vocabulary, fault string) {
	v = vocabulary{}
	for _, row := range rows.Substances {
		for _, spelling := range row.Spellings {
			v.add(spelling, meaning{name: row.Name, substance: row.Name})
		}
	}

	var defined []word
	for _, row := range rows.Units {
		w, ok := word{size: rat("1"), dims: dimensions{row.Dimension: {power: 1}}}, true
		if row.Definition != "" {
			if w, ok = v.define(row.Definition); !ok {
				return nil, "a bad definition"
			}
		}
		defined = append(defined, w)
		for _, spelling := range row.Spellings {
			v.add(spelling, meaning{name: row.Name, word: w})
		}
		for _, name := range row.Prefixes {
			prefix := rows.Prefixes[slices.IndexFunc(rows.Prefixes, func(p Prefix) bool { return p.Name == name })]
			larger := word{size: times(rat(prefix.Size), w.size), dims: w.dims}
			for _, start := range prefix.Spellings {
				for _, end := range row.Spellings {
					v.add(start+end, meaning{name: row.Name + " with the prefix " + name, word: larger})
				}
			}
		}
	}

	for i, row := range rows.Units {
		if row.Definition == "" {
			continue
		}
		if w, ok := v.define(row.Definition); !ok {
			return nil, "a definition that became unreadable"
		} else if !w.isSameAs(defined[i]) {
			return nil, "a definition that changed"
		}
	}
	return v, ""
}
