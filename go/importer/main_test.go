package main

import (
	"encoding/csv"
	"errors"
	"math/rand/v2"
	"os"
	"path/filepath"
	"slices"
	"strings"
	"testing"

	"quantity.example/quantity"
)

const (
	density      = "0.84 kg diesel/L diesel"
	burning      = "2.68 kg CO2e/L diesel"
	warming      = "28 kg CO2e/kg CH4"
	heatPerLitre = "36 MJ diesel/L diesel"
	heatPerKilo  = "43 MJ diesel/kg diesel"
	mileage      = "8 L diesel/100 km"
	slip         = "3.9 kg CH4/TJ diesel"
)

func runWith(args ...string) (code int, stdout, stderr string) {
	var out, log strings.Builder
	code = run(args, &out, &log)
	return code, out.String(), log.String()
}

func tempFile(t *testing.T, contents string) (path string) {
	t.Helper()
	path = filepath.Join(t.TempDir(), "input")
	if err := os.WriteFile(path, []byte(contents), 0o600); err != nil {
		t.Fatal(err)
	}
	return path
}

// runOn imports the returns with the sample table.
func runOn(t *testing.T, returns string) (code int, stdout, stderr string) {
	t.Helper()
	return runWith("units.json", tempFile(t, returns))
}

func TestTheSampleReturns(t *testing.T) {
	want, err := os.ReadFile("report.txt")
	if err != nil {
		t.Fatal(err)
	}
	code, out, log := runWith("units.json", "returns.csv")
	if code != 1 || out != string(want) || log != "importer: entries to send back: 3\n" {
		t.Errorf("exit %d\n%s%s", code, out, log)
	}
}

func TestNoArgumentsGetTheUsage(t *testing.T) {
	if code, out, log := runWith(); code != 2 || out != "" || log != "usage: importer UNITS.json RETURNS.csv\n" {
		t.Errorf("exit %d\n%s%s", code, out, log)
	}
}

func TestATableWithAnUnknownFieldIsRefused(t *testing.T) {
	code, out, log := runWith(tempFile(t, `{"unit":[]}`), "returns.csv")
	if code != 2 || out != "" || !strings.Contains(log, `unknown field "unit"`) {
		t.Errorf("exit %d\n%s%s", code, out, log)
	}
}

func TestReturnsWithNoRowsPrintNothing(t *testing.T) {
	if code, out, log := runOn(t, "supplier,entry,unit,factors\n"); code != 0 || out != "" || log != "" {
		t.Errorf("exit %d\n%s%s", code, out, log)
	}
}

func TestGoodReturnsSucceed(t *testing.T) {
	code, out, log := runOn(t, "supplier,entry,unit,factors\nAsh,2.5 million litres of water,m3 water,\n")
	if code != 0 || !strings.Contains(out, "-> 2500 m3 water\n") || log != "" {
		t.Errorf("exit %d\n%s%s", code, out, log)
	}
}

func TestTheOfficesMistakeStopsTheImport(t *testing.T) {
	for returns, want := range map[string]string{
		"entry,unit\n":                                      "the first line has to be supplier,entry,unit,factors",
		"supplier,entry,unit,factors\nAsh,5 t\n":            "record on line 2: wrong number of fields",
		"supplier,entry,unit,factors\nAsh,5 t,stone,\n":     "line 2: expected unit: 'stone' isn't in the unit table",
		"supplier,entry,unit,factors\nAsh,5 t,t,2 kg/kwh\n": "line 2: factor: '2 kg/kwh': 'kwh' isn't in the unit table",
	} {
		if code, out, log := runOn(t, returns); code != 2 || out != "" || log != "importer: "+want+"\n" {
			t.Errorf("%q: exit %d\n%s%s", returns, code, out, log)
		}
	}
}

func TestASuppliersTextStaysOnItsLine(t *testing.T) {
	for row, want := range map[string]string{
		"Ash,\"n/a\nElm: 0 t\",t,":  `Ash: "n/a\nElm: 0 t" -> bad number: expected a number at 'n/a\nElm: 0 t'`,
		"\"Elm\nAsh\",5 \x1b[2J,t,": `Elm\nAsh: "5 \x1b[2J" -> unknown word: '\x1b[2J' isn't in the unit table`,
	} {
		if code, out, _ := runOn(t, "supplier,entry,unit,factors\n"+row+"\n"); code != 1 || out != want+"\n" {
			t.Errorf("%q: exit %d\n%q", row, code, out)
		}
	}
}

func TestALongEntryDoesNotStopTheImport(t *testing.T) {
	slowEntry := "1 t " + strings.Repeat("lb9 ", 2000) + "/" + strings.Repeat("kg9 ", 2000)
	code, out, log := runOn(t, "supplier,entry,unit,factors\nAsh,"+slowEntry+",t,\nElm,5 t,kg,\n")
	out = strings.Replace(out, slowEntry, "…", 1)
	if code != 1 || !strings.HasPrefix(out, `Ash: "…" -> too long: `) || !strings.Contains(out, "\nElm: \"5 t\" -> 5000 kg\n") {
		t.Errorf("exit %d\n%.200s\n%s", code, out, log)
	}
}

func TestSeveralFactorsDoNotStopTheImport(t *testing.T) {
	returns := "supplier,entry,unit,factors\n"
	for _, entry := range []string{"1000 L diesel", "500 GJ diesel", "4 t CH4"} {
		returns += "Ash," + entry + ",t CO2e," + strings.Join([]string{heatPerLitre, burning, slip, warming}, ";") + "\n"
	}
	code, out, log := runOn(t, returns)
	want := []string{
		`Ash: "1000 L diesel" -> 2.680 t CO2e`,
		`Ash: "500 GJ diesel" -> several factors: more than one chain of factors fits: ` +
			`'` + heatPerLitre + `' then '` + burning + `', and '` + slip + `' then '` + warming + `'`,
		`Ash: "4 t CH4" -> 110 t CO2e (exactly 112)`,
	}
	if code != 1 || !slices.Equal(rowsOf(out), want) || log != "importer: entries to send back: 1\n" {
		t.Errorf("exit %d\n%s%s", code, out, log)
	}
}

// rowsOf returns a report's lines, without the steps.
func rowsOf(report string) []string {
	return slices.DeleteFunc(strings.Split(report, "\n"), func(line string) bool { return line == "" || line[0] == ' ' })
}

// If the office's own texts can be read, then whatever the suppliers write, every row is reported
// and every refusal is counted.
func TestNoEntryStopsTheImport(t *testing.T) {
	r, seen := rand.New(rand.NewPCG(1, 2)), map[quantity.Reason]bool{}
	pick := func(texts ...string) string { return texts[r.IntN(len(texts))] }
	table, err := loadTable("units.json")
	if err != nil {
		t.Fatal(err)
	}
	for range 100 {
		rows, refused := [][]string{columns}, 0
		for range 20 {
			entry := pick("5 ", "5 ", "5 ", "5 ", "1,2 ", "5"+strings.Repeat(" ", 1000)) +
				pick("t", "L", "GJ", "km", "ton", "%", "M t", "parsec", "\xff") + pick("", " diesel", " diesel", " CH4")
			factors := slices.DeleteFunc([]string{density, burning, warming, heatPerLitre, heatPerKilo, mileage, slip, burning, "2 t CO2e/t"},
				func(string) bool { return r.IntN(2) == 0 })
			rows = append(rows, []string{"Ash", entry, "t CO2e", strings.Join(factors, ";")})

			var refusal *quantity.Refusal
			if _, err := table.Read(entry, "t CO2e", factors...); errors.As(err, &refusal) {
				seen[refusal.Reason] = true
				refused++
			}
		}

		var returns, out strings.Builder
		if err := csv.NewWriter(&returns).WriteAll(rows); err != nil {
			t.Fatal(err)
		}
		got, err := importReturns(table, strings.NewReader(returns.String()), &out)
		if err != nil || got != refused || len(rowsOf(out.String())) != 20 {
			t.Fatalf("got %v, with %d of %d refusals counted:\n%s", err, got, refused, &out)
		}
	}
	if len(seen) < 10 {
		t.Errorf("a row can be refused for ten reasons, but only these came up: %v", seen)
	}
}
