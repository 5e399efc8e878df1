// Importer is a small caller of package quantity. It rewrites a CSV file of suppliers' entries in the
// report's units, and exits with 1 if any entry has to go back to its supplier.
//
//	importer UNITS.json RETURNS.csv
package main

import (
	"encoding/csv"
	"encoding/json"
	"errors"
	"fmt"
	"io"
	"os"
	"slices"
	"strconv"
	"strings"

	"quantity.example/quantity"
)

// Factors are separated by semicolons.
var columns = []string{"supplier", "entry", "unit", "factors"}

func main() { os.Exit(run(os.Args[1:], os.Stdout, os.Stderr)) }

func run(args []string, stdout, stderr io.Writer) int {
	if len(args) != 2 {
		fmt.Fprintln(stderr, "usage: importer UNITS.json RETURNS.csv")
		return 2
	}
	refused, err := importFiles(args[0], args[1], stdout)
	if err != nil {
		fmt.Fprintln(stderr, "importer:", err)
		return 2
	}
	if refused > 0 {
		fmt.Fprintln(stderr, "importer: entries to send back:", refused)
		return 1
	}
	return 0
}

func importFiles(unitsPath, returnsPath string, out io.Writer) (refused int, err error) {
	table, err := loadTable(unitsPath)
	if err != nil {
		return 0, err
	}
	returns, err := os.Open(returnsPath)
	if err != nil {
		return 0, err
	}
	defer returns.Close()
	return importReturns(table, returns, out)
}

func loadTable(path string) (*quantity.Table, error) {
	file, err := os.Open(path)
	if err != nil {
		return nil, err
	}
	defer file.Close()
	decoder := json.NewDecoder(file)
	decoder.DisallowUnknownFields()
	var rows quantity.Rows
	if err := decoder.Decode(&rows); err != nil {
		return nil, fmt.Errorf("%s: %w", path, err)
	}
	return quantity.NewTable(rows)
}

// importReturns reports a supplier's mistake and carries on, but stops at one of the office's.
func importReturns(table *quantity.Table, in io.Reader, out io.Writer) (refused int, err error) {
	reader := csv.NewReader(in)
	if header, err := reader.Read(); err != nil || !slices.Equal(header, columns) {
		return 0, fmt.Errorf("the first line has to be %s", strings.Join(columns, ","))
	}
	for {
		row, err := reader.Read()
		if err == io.EOF {
			return refused, nil
		} else if err != nil {
			return refused, err
		}

		factors := strings.FieldsFunc(row[3], func(r rune) bool { return r == ';' })
		reading, err := table.Read(row[1], row[2], factors...)
		var outcome string
		var refusal *quantity.Refusal
		switch {
		case err == nil:
			outcome = describe(reading)
		case errors.As(err, &refusal) && isCausedByEntry(refusal):
			refused++
			outcome = fmt.Sprintf("%s: %s\n", refusal.Reason, escaped(refusal.Message))
		default:
			line, _ := reader.FieldPos(0)
			return refused, fmt.Errorf("line %d: %w", line, err)
		}
		if _, err := fmt.Fprintf(out, "%s: %q -> %s", escaped(row[0]), row[1], outcome); err != nil {
			return refused, err
		}
	}
}

// Whether several factors fit depends on the unit that the supplier chose.
func isCausedByEntry(refusal *quantity.Refusal) bool {
	return refusal.Input == quantity.InEntry || refusal.Reason == quantity.SeveralFactors
}

// escaped keeps a supplier's text from starting a line of the report, or controlling a terminal.
func escaped(text string) string {
	quoted := strconv.QuoteToGraphic(text)
	return quoted[1 : len(quoted)-1]
}

func describe(reading *quantity.Reading) string {
	text := reading.Text
	if reading.IsRounded {
		text += " (exactly " + reading.Value.RatString() + ")"
	}
	text += "\n"
	for _, step := range reading.Steps {
		text += fmt.Sprintf("    × %s = %s %s  [%s]\n",
			step.Multiplier.RatString(), step.Value.RatString(), step.Unit, step.Explanation)
	}
	return text
}
