// Package quantity reads entries such as "1.2 kt CO2e" from suppliers' returns, checks what they
// measure, and rewrites them exactly in a report's units.
package quantity

import "math/big"

// Rows is a unit table as the office writes it.
type Rows struct {
	Prefixes   []Prefix    `json:"prefixes"`
	Units      []Unit      `json:"units"`
	Substances []Substance `json:"substances"`
}

// Prefix is a prefix such as kilo, whose Size is "1000".
type Prefix struct {
	Name      string   `json:"name"`
	Spellings []string `json:"spellings"`
	Size      string   `json:"size"`
}

// Unit has either a Dimension or a Definition.
type Unit struct {
	Name      string   `json:"name"`
	Spellings []string `json:"spellings"`
	// Dimension makes this the base unit of a dimension, such as "mass".
	Dimension string `json:"dimension,omitempty"`
	// Definition is in terms of the rows above, such as "3600 J", or is a bare number.
	Definition string `json:"definition,omitempty"`
	// Prefixes has the names of the prefixes that the unit takes.
	Prefixes []string `json:"prefixes,omitempty"`
}

// Substance is something that a unit may be labelled with, such as CO2e.
type Substance struct {
	Name      string   `json:"name"`
	Spellings []string `json:"spellings"`
}

// Conversion is an exact value, and how it was reached.
type Conversion struct {
	Value *big.Rat
	Steps []Step
}

// Reading is an entry, rewritten in the expected unit.
type Reading struct {
	Conversion
	Number    string // Value at the entry's precision, such as "1200"
	Text      string // Number with its unit, such as "1200 t CO2e"
	IsRounded bool   // whether Number differs from Value
	// What the entry was taken to say. Converting Value to OriginalUnit gives Original, or is refused
	// if the table leaves no way to spell that unit.
	Original     *big.Rat
	OriginalUnit string
}

// Step multiplies the value before it by Multiplier, which gives Value in Unit.
type Step struct {
	Kind        StepKind
	Explanation string
	Multiplier  *big.Rat
	Value       *big.Rat
	Unit        string
}

// StepKind says what a step does.
type StepKind string

const (
	AssumeSubstance StepKind = "assume substance" // a label was taken from the expected unit
	ToBaseUnits     StepKind = "to base units"
	ApplyFactor     StepKind = "apply factor"
	FromBaseUnits   StepKind = "from base units"
)

// Refusal is the error for an argument that can't be read or converted. Any other error from this
// package means that a Table didn't come from NewTable, or the library ran out of memory or has a bug.
type Refusal struct {
	Input    Input
	Reason   Reason
	Message  string
	Word     string   // the word that's unknown or ambiguous
	Meanings []string // all that an ambiguous word could mean, in the table's order
}

func (r *Refusal) Error() string { return string(r.Input) + ": " + r.Message }

// Input says which argument was at fault. Only an entry is for a supplier to mend. SeveralFactors is
// InFactor, but it depends on the entry's unit too, so other entries may be read with the same factors.
type Input string

const (
	InEntry        Input = "entry"
	InExpectedUnit Input = "expected unit"
	InFactor       Input = "factor"
	InTable        Input = "unit table"
)

// Reason says why an argument was refused.
type Reason string

const (
	BadEncoding        Reason = "bad encoding" // the text isn't UTF-8
	BadNumber          Reason = "bad number"
	BadUnit            Reason = "bad unit" // the words are known, but don't make a unit
	UnknownWord        Reason = "unknown word"
	Ambiguous          Reason = "ambiguous"
	DifferentDimension Reason = "different dimension"
	DifferentSubstance Reason = "different substance"
	UnclearSubstance   Reason = "unclear substance" // it has no label, and could be two things
	SeveralFactors     Reason = "several factors"
	BadTable           Reason = "bad table"
	TooLong            Reason = "too long" // the entry has more than 1,000 bytes
)
