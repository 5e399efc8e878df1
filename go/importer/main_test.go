package main

import (
	"os"
	"path/filepath"
	"slices"
	"strings"
	"testing"
)

func runOn(t *testing.T, returns string) (code int, stdout, stderr string) {
	t.Helper()
	path := filepath.Join(t.TempDir(), "returns.csv")
	if err := os.WriteFile(path, []byte(returns), 0o600); err != nil {
		t.Fatal(err)
	}
	var out, log strings.Builder
	code = run([]string{"units.json", path}, &out, &log)
	return code, out.String(), log.String()
}

func TestTheSampleReturns(t *testing.T) {
	want, err := os.ReadFile("report.txt")
	if err != nil {
		t.Fatal(err)
	}
	var out, log strings.Builder
	code := run([]string{"units.json", "returns.csv"}, &out, &log)
	if code != 1 || out.String() != string(want) || log.String() != "importer: entries to send back: 3\n" {
		t.Errorf("exit %d\n%s%s", code, &out, &log)
	}
}

func TestGoodReturnsSucceed(t *testing.T) {
	code, out, log := runOn(t, "supplier,entry,unit,factors\nAsh,2.5 million litres of water,m3 water,\n")
	if code != 0 || !strings.Contains(out, "-> 2500 m3 water\n") || log != "" {
		t.Errorf("exit %d\n%s%s", code, out, log)
	}
}

func TestTheOfficesMistakeStopsTheImport(t *testing.T) {
	for returns, want := range map[string]string{
		"entry,unit\n":                                      "the first line has to be supplier,entry,unit,factors",
		"supplier,entry,unit,factors\nAsh,5 t\n":            "record on line 2: wrong number of fields",
		"supplier,entry,unit,factors\nAsh,5 t,stone,\n":     "line 2: expected unit: 'stone' isn't in the unit table",
		"supplier,entry,unit,factors\nAsh,5 t,t,2 kg/kwh\n": "line 2: factor: '2 kg/kwh': 'kwh' isn't in the unit table",
	} {
		if code, out, log := runOn(t, returns); code != 2 || out != "" || log != "importer: "+want+"\n" {
			t.Errorf("%q: exit %d\n%s%s", returns, code, out, log)
		}
	}
}

func TestASuppliersTextStaysOnItsLine(t *testing.T) {
	for row, want := range map[string]string{
		"Ash,\"n/a\nElm: 0 t\",t,":  `Ash: "n/a\nElm: 0 t" -> bad number: expected a number at 'n/a\nElm: 0 t'`,
		"\"Elm\nAsh\",5 \x1b[2J,t,": `Elm\nAsh: "5 \x1b[2J" -> unknown word: '\x1b[2J' isn't in the unit table`,
	} {
		if code, out, _ := runOn(t, "supplier,entry,unit,factors\n"+row+"\n"); code != 1 || out != want+"\n" {
			t.Errorf("%q: exit %d\n%q", row, code, out)
		}
	}
}

func TestALongEntryDoesNotStopTheImport(t *testing.T) {
	code, out, log := runOn(t, "supplier,entry,unit,factors\nAsh,"+slowEntry+",t,\nElm,5 t,kg,\n")
	out = strings.Replace(out, slowEntry, "…", 1)
	if code != 1 || !strings.HasPrefix(out, `Ash: "…" -> too long: `) || !strings.Contains(out, "\nElm: \"5 t\" -> 5000 kg\n") {
		t.Errorf("exit %d\n%.200s\n%s", code, out, log)
	}
}

func TestSeveralFactorsDoNotStopTheImport(t *testing.T) {
	returns := "supplier,entry,unit,factors\n"
	for _, entry := range list("1000 L diesel", "500 GJ diesel", "4 t CH4") {
		returns += "Ash," + entry + ",t CO2e," + strings.Join(list(heatPerLitre, burning, slip, warming), ";") + "\n"
	}
	code, out, log := runOn(t, returns)
	want := list(
		`Ash: "1000 L diesel" -> 2.680 t CO2e`,
		`Ash: "500 GJ diesel" -> several factors: more than one chain of factors fits: `+
			`'`+heatPerLitre+`' then '`+burning+`', and '`+slip+`' then '`+warming+`'`,
		`Ash: "4 t CH4" -> 110 t CO2e (exactly 112)`,
	)
	if code != 1 || !slices.Equal(rowsOf(out), want) || log != "importer: entries to send back: 1\n" {
		t.Errorf("exit %d\n%s%s", code, out, log)
	}
}

// rowsOf returns a report's lines, without the steps.
func rowsOf(report string) []string {
	return slices.DeleteFunc(strings.Split(report, "\n"), func(line string) bool { return line == "" || line[0] == ' ' })
}
