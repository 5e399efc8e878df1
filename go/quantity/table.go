package quantity

// All use of C is in this file, because cgo can't match the header's list types across two.

// #cgo LDFLAGS: ${SRCDIR}/lib/libquantity.a
// #include <stdlib.h>
// #include "lib/quantity.h"
import "C"

import (
	_ "embed"
	"errors"
	"fmt"
	"math/big"
	"runtime"
	"strings"
	"unicode/utf8"
	"unsafe"
)

// Go's cache doesn't look at an archive in LDFLAGS. Embedding it makes a new one count as a change.
//
//go:embed lib/libquantity.a
var _ string

// Table is a unit table that NewTable has checked. Any number of goroutines may use one at once,
// and its memory is freed once it and every copy of it have been collected.
type Table struct {
	owner *owner
}

// An owner keeps a table's memory alive. Callers can't copy one, as they can a Table.
type owner struct {
	handle *C.quantity_Table
}

// use is run, for a call that reads the table.
func use[T any](t *Table, call func(*C.quantity_Heap, *C.quantity_Table, *T) C.quantity_TryStatus) (outcome[T], error) {
	if t == nil || t.owner == nil {
		return outcome[T]{}, errors.New("quantity: a Table has to come from NewTable")
	}
	defer runtime.KeepAlive(t.owner)
	return run(func(heap *C.quantity_Heap, result *T) C.quantity_TryStatus { return call(heap, t.owner.handle, result) })
}

// NewTable checks the rows, and keeps its own copy of them.
func NewTable(rows Rows) (*Table, error) {
	var args arguments
	defer args.release()
	input := args.rows(rows)
	if args.refusal != nil {
		return nil, args.refusal
	}

	call, err := run(func(heap *C.quantity_Heap, result *C.quantity_TableOrProblem) C.quantity_TryStatus {
		return C.quantity_try_Table_new(heap, &input, result)
	})
	if err != nil {
		return nil, err
	}
	payload := unsafe.Pointer(&call.result.anon0)
	if call.result.kind != C.quantity_TableOrProblem_ok {
		defer call.free()
		return nil, goProblem(InTable, (*C.quantity_Problem)(payload))
	}

	table := &Table{&owner{handle: (*C.quantity_Table)(payload)}}
	runtime.AddCleanup(table.owner, outcome[C.quantity_TableOrProblem].free, call)
	return table, nil
}

// Read reads an entry such as "1.2 kt CO2e", and rewrites it in the expected unit. A factor, such
// as "28 kg CO2e per kg CH4", is used if the two measure different things and it alone connects them.
// If none does, the one shortest chain of up to four factors is used. No factor is used if either
// unit is just a number, such as "%". An entry may have up to 1,000 bytes, and its words may be in
// other capitals than the table's. The expected unit and the factors have to have the table's.
func (t *Table) Read(entry, expected string, factors ...string) (*Reading, error) {
	// A long entry is refused for its length even if it isn't UTF-8, which the library can't be given.
	// So it gets a stand-in, and can still report the office's mistakes first.
	if len(entry) > C.quantity_max_entry_size {
		entry = strings.Repeat(" ", C.quantity_max_entry_size+1)
	}

	var args arguments
	defer args.release()
	cExpected := args.str(InExpectedUnit, expected)
	cFactors := args.factors(factors)
	cEntry := args.str(InEntry, entry)
	if args.refusal != nil {
		return nil, args.refusal
	}

	call, err := use(t, func(heap *C.quantity_Heap, table *C.quantity_Table, result *C.quantity_ReadingOrRefusal) C.quantity_TryStatus {
		return C.quantity_try_Table_read_entry(heap, table, cEntry, cExpected, cFactors, result)
	})
	if err != nil {
		return nil, err
	}
	defer call.free()
	payload := unsafe.Pointer(&call.result.anon0)
	if call.result.kind != C.quantity_ReadingOrRefusal_ok {
		return nil, goRefusal((*C.quantity_Refusal)(payload))
	}
	return goReading((*C.quantity_Reading)(payload)), nil
}

// Convert converts an exact value, using factors as Read does. It never fills in a label, and a
// Refusal counts from as the entry.
func (t *Table) Convert(value *big.Rat, from, to string, factors ...string) (*Conversion, error) {
	var args arguments
	defer args.release()
	cTo := args.str(InExpectedUnit, to)
	cFactors := args.factors(factors)
	cFrom := args.str(InEntry, from)
	cValue := args.fraction(value)
	if args.refusal != nil {
		return nil, args.refusal
	}

	call, err := use(t, func(heap *C.quantity_Heap, table *C.quantity_Table, result *C.quantity_ConversionOrRefusal) C.quantity_TryStatus {
		return C.quantity_try_Table_convert(heap, table, &cValue, cFrom, cTo, cFactors, result)
	})
	if err != nil {
		return nil, err
	}
	defer call.free()
	payload := unsafe.Pointer(&call.result.anon0)
	if call.result.kind != C.quantity_ConversionOrRefusal_ok {
		return nil, goRefusal((*C.quantity_Refusal)(payload))
	}
	conversion := (*C.quantity_Conversion)(payload)
	return &Conversion{Value: goFraction(&conversion.value), Steps: goSteps(&conversion.steps)}, nil
}

// outcome is a call's result, with the heap that owns everything in it. Both are in C's memory,
// since the library keeps pointers to them.
type outcome[T any] struct {
	heap   *C.quantity_Heap
	result *T
}

// run makes a call with a heap of its own, so a call that stops can't harm a table.
func run[T any](call func(*C.quantity_Heap, *T) C.quantity_TryStatus) (outcome[T], error) {
	// Why a call stopped is kept by its thread.
	runtime.LockOSThread()
	defer runtime.UnlockOSThread()

	o := outcome[T]{heap: allocate[C.quantity_Heap](), result: allocate[T]()}
	if call(o.heap, o.result) != C.quantity_RETURNED {
		defer o.free()
		return outcome[T]{}, fmt.Errorf("quantity: the library stopped: %s", C.GoString(C.quantity_stopped()))
	}
	return o, nil
}

func (o outcome[T]) free() {
	C.quantity_free_heap(o.heap)
	C.free(unsafe.Pointer(o.heap))
	C.free(unsafe.Pointer(o.result))
}

func allocate[T any]() *T {
	size := unsafe.Sizeof(*new(T))
	block := C.malloc(C.size_t(size))
	clear(unsafe.Slice((*byte)(block), size))
	return (*T)(block)
}

// arguments lends Go's values to the library until release.
type arguments struct {
	pinner  runtime.Pinner
	refusal *Refusal // for the first text that wasn't UTF-8
}

func (a *arguments) release() { a.pinner.Unpin() }

func lend[T any](a *arguments, items []T) (*T, C.size_t) {
	if len(items) == 0 {
		return nil, 0
	}
	a.pinner.Pin(&items[0])
	return &items[0], C.size_t(len(items))
}

func (a *arguments) str(input Input, s string) C.quantity_Str {
	if a.refusal == nil && !utf8.ValidString(s) {
		a.refusal = &Refusal{Input: input, Reason: BadEncoding, Message: fmt.Sprintf("%q isn't UTF-8", s)}
	}
	data, size := lend(a, []byte(s))
	return C.quantity_Str{data: (*C.char)(unsafe.Pointer(data)), size: size}
}

func (a *arguments) text(input Input, s string) C.quantity_Text {
	str := a.str(input, s)
	return C.quantity_Text{data: str.data, size: str.size}
}

func (a *arguments) texts(input Input, items []string) (list C.quantity_TextList) {
	list.data, list.size = lend(a, mapped(items, func(s *string) C.quantity_Text { return a.text(input, *s) }))
	return list
}

func (a *arguments) factors(items []string) C.quantity_TextSlice {
	list := a.texts(InFactor, items)
	return C.quantity_TextSlice{data: list.data, size: list.size}
}

func (a *arguments) rows(rows Rows) (out C.quantity_Rows) {
	out.prefixes.data, out.prefixes.size = lend(a, mapped(rows.Prefixes, func(row *Prefix) C.quantity_PrefixRow {
		return C.quantity_PrefixRow{
			name:      a.text(InTable, row.Name),
			spellings: a.texts(InTable, row.Spellings),
			size:      a.text(InTable, row.Size),
		}
	}))
	out.units.data, out.units.size = lend(a, mapped(rows.Units, func(row *Unit) C.quantity_UnitRow {
		return C.quantity_UnitRow{
			name:       a.text(InTable, row.Name),
			spellings:  a.texts(InTable, row.Spellings),
			dimension:  a.text(InTable, row.Dimension),
			definition: a.text(InTable, row.Definition),
			prefixes:   a.texts(InTable, row.Prefixes),
		}
	}))
	out.substances.data, out.substances.size = lend(a, mapped(rows.Substances, func(row *Substance) C.quantity_SubstanceRow {
		return C.quantity_SubstanceRow{name: a.text(InTable, row.Name), spellings: a.texts(InTable, row.Spellings)}
	}))
	return out
}

// The library's limbs are math/big's words: 64 bits each, the lowest first, and no zero on top.
var _ [8]byte = [unsafe.Sizeof(big.Word(0))]byte{}

func (a *arguments) nat(n *big.Int) (out C.quantity_Nat) {
	out.limbs.data, out.limbs.size = lend(a, mapped(n.Bits(), func(word *big.Word) C.uint64_t { return C.uint64_t(*word) }))
	return out
}

func (a *arguments) fraction(value *big.Rat) C.quantity_Fraction {
	return C.quantity_Fraction{
		numerator:   C.quantity_Integer{negative: value.Sign() < 0, magnitude: a.nat(value.Num())},
		denominator: a.nat(value.Denom()),
	}
}

func mapped[From, To any](items []From, convert func(*From) To) []To {
	var out []To
	for i := range items {
		out = append(out, convert(&items[i]))
	}
	return out
}

// view returns the items of one of the library's lists. An empty one's address needn't be a real
// one, and Go's collector mustn't see that, so it's only loaded once the size has been checked.
func view[T any](data **T, size C.size_t) []T {
	if size == 0 {
		return nil
	}
	return unsafe.Slice(*data, size)
}

func goText(text *C.quantity_Text) string {
	chars := view(&text.data, text.size)
	return string(unsafe.Slice((*byte)(unsafe.Pointer(unsafe.SliceData(chars))), len(chars)))
}

func goNat(n *C.quantity_Nat) *big.Int {
	limbs := view(&n.limbs.data, n.limbs.size)
	return new(big.Int).SetBits(mapped(limbs, func(limb *C.uint64_t) big.Word { return big.Word(*limb) }))
}

func goFraction(fraction *C.quantity_Fraction) *big.Rat {
	value := new(big.Rat).SetFrac(goNat(&fraction.numerator.magnitude), goNat(&fraction.denominator))
	if fraction.numerator.negative {
		value.Neg(value)
	}
	return value
}

func goSteps(steps *C.quantity_StepList) []Step {
	return mapped(view(&steps.data, steps.size), func(step *C.quantity_Step) Step {
		return Step{
			Kind:        stepKinds[step.kind],
			Explanation: goText(&step.explanation),
			Multiplier:  goFraction(&step.multiplier),
			Value:       goFraction(&step.value),
			Unit:        goText(&step.unit),
		}
	})
}

func goReading(reading *C.quantity_Reading) *Reading {
	return &Reading{
		Conversion:   Conversion{Value: goFraction(&reading.value), Steps: goSteps(&reading.steps)},
		Number:       goText(&reading.number),
		Text:         goText(&reading.text),
		IsRounded:    bool(reading.is_rounded),
		Original:     goFraction(&reading.original),
		OriginalUnit: goText(&reading.original_unit),
	}
}

func goProblem(input Input, problem *C.quantity_Problem) *Refusal {
	return &Refusal{
		Input:    input,
		Reason:   reasons[problem.reason],
		Message:  goText(&problem.message),
		Word:     goText(&problem.word),
		Meanings: mapped(view(&problem.meanings.data, problem.meanings.size), goText),
	}
}

func goRefusal(refusal *C.quantity_Refusal) *Refusal {
	return goProblem(inputs[refusal.input], &refusal.problem)
}

var stepKinds = [...]StepKind{
	C.quantity_StepKind_assume_substance: AssumeSubstance,
	C.quantity_StepKind_to_base_units:    ToBaseUnits,
	C.quantity_StepKind_apply_factor:     ApplyFactor,
	C.quantity_StepKind_from_base_units:  FromBaseUnits,
}

var inputs = [...]Input{
	C.quantity_Input_entry:         InEntry,
	C.quantity_Input_expected_unit: InExpectedUnit,
	C.quantity_Input_factor:        InFactor,
}

var reasons = [...]Reason{
	C.quantity_Reason_bad_number:          BadNumber,
	C.quantity_Reason_bad_unit:            BadUnit,
	C.quantity_Reason_unknown_word:        UnknownWord,
	C.quantity_Reason_ambiguous:           Ambiguous,
	C.quantity_Reason_different_dimension: DifferentDimension,
	C.quantity_Reason_different_substance: DifferentSubstance,
	C.quantity_Reason_unclear_substance:   UnclearSubstance,
	C.quantity_Reason_several_factors:     SeveralFactors,
	C.quantity_Reason_bad_table:           BadTable,
	C.quantity_Reason_too_long:            TooLong,
}
